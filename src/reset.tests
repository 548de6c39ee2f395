import test_tabs { open_tab }
import server/scenarios { anonymous, checkpoint, kill, move_clock, start }
import ./account
import ./helpers { ask_for_link, id_of, joined, mailed_code, sign_in_by_form, signed_in }
import ./people
import ./scenes { play }

test "a mailed link replaces a forgotten password, and works once" with scenarios, test_tabs {
  play(() => {
    (old_session, tab, since) = (joined("ann"), open_tab("/"), checkpoint())
    tab.click("Forgot your password?")
    tab.type("Email", "ann@example.com")
    tab.click("Send a link")
    code = mailed_code("ann", since)

    tab.visit("/reset#{code}")
    tab.type("Password", "another-password")
    tab.click("Set password")
    tab.click("Sign in with it")
    sign_in_by_form(tab, "ann", "another-password")
    expect tab.is_visible("Sign out")
    expect old_session.send(Server.account.my_name()) fails e and e.kind is :signed_out
    expect anonymous().send(Server.reset.set_password(code, "a-third-password")) fails _
  })
}

// ## Links in any order
// This stands in for the request search, which can't take a code from a mail.

type LinkStep = ask | use_newest | use_made_up | pass_an_hour | make_researcher | restart

fn expect_dead_link(code: Str) {
  expect anonymous().send(Server.reset.set_password(code, "a-stolen-password")) fails e
    and e.kind is :invalid
    and e.field != "password"
}

test "only a link that's unused and under an hour old sets a password" (steps: [LinkStep; 5])
    with scenarios {
  set_time_limit(5m)
  play(() => {
    _ = joined("ann")
    var code = ask_for_link("ann"), is_live = true, password = "a-password"
    for turn, step in steps[..] + [LinkStep.use_newest] {
      match step {
        :ask => {
          move_clock(20m)  // Links aren't mailed in quick succession.
          code = ask_for_link("ann")
          is_live = true
        }
        :use_newest => {
          if is_live {
            password = "humpback-song-{turn}"
            anonymous().send(Server.reset.set_password(code, password))
          } else {
            expect_dead_link(code)
          }

          is_live = false
        }
        :use_made_up => expect_dead_link("{code}0")
        :pass_an_hour => {
          move_clock(61m)
          is_live = false
        }
        :make_researcher => {
          admin = signed_in("admin")
          admin.send(Server.people.set_role(id_of(admin, "ann"), :researcher))
        }
        :restart => {
          kill()
          start([])
        }
      }
    }

    anonymous().send(Server.account.sign_in("ann@example.com", password))
  })
}
