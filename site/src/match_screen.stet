// Where a volunteer answers one pair after another.
import ../../src/matching { Question }
import ./layout { Shell }
import ./question { QuestionView }
import ./sketch { Sketch }
import ./tally { SessionTally }
import ../../src/sessions

view MatchScreen() at "/match" in Shell {
  live upcoming = await Server.matching.next()
  live tally = await Server.sessions.tally()

  // The pair stays put until she answers, whatever others do, so that an answer can't land on a
  // pair that she hasn't looked at.
  var shown: Question? = @upcoming

  task wait_for_pairs {
    run while @shown is none

    await Server.follow_changes()
  }

  task show_new_pair {
    restart on @upcoming

    if @shown is none { @shown = @upcoming }
  }

  <title>"Match sightings"</title>
  if @shown is some(question) {
    <QuestionView
      question={question}
      on.done={@shown = @upcoming}
      on.move_on={@shown = await Server.matching.next()}
    >
      <SessionTally tally={@tally} on.take_back={@shown = value else @upcoming}/>
    </QuestionView>
  } else {
    <div class="empty caught-up">
      <Sketch side={:flukes} markings={[:white_left, :white_right, :barnacle_rings]}/>
      <h1>"You're all caught up"</h1>
      <p>"There are no pairs left for you. New ones will appear here as they come up."</p>
      if not @tally.verdicts.is_empty() {
        <SessionTally tally={@tally} on.take_back={@shown = value else @upcoming}/>
      }
    </div>
  }
}
