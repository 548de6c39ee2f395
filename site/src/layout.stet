// What goes around the screens.
import avatar { Avatar }
import drafts
import icons { Icon }
import router
import widgets/dialog
import widgets/toasts
import ../../src/account
import ./keys { answer_by_key }
import ./sign_in { SignInAgain }
import ./withdraw_dialog { WithdrawDialog }

// Goes around every screen, including the sign-in form.
pub view Layout(children: view()) {
  <title>"Whale Matching Sessions"</title>
  if Server.session_ended { <SignInAgain/> }

  <div on.keydown={answer_by_key(event)}>
    // An invisible screen keeps its typing and its scroll position.
    <div class.signed-out={Server.session_ended}>
      children()
      <WithdrawDialog/>
    </div>
    <dialog.ConfirmDialog/>
    <toasts.ToastList/>
  </div>

  // The last title wins, and the screen's may be private.
  if Server.session_ended { <title>"Sign in again"</title> }
}

// Goes around the small screens that a visitor may use.
pub view Narrow(children: view()) in Layout { <main class="flow narrow">children()</main> }

// Goes around the screens that need an account.
pub view Shell(children: view()) in Layout {
  live name = await Server.account.my_name()
  live is_researcher = await Server.account.is_researcher()

  <div class="shell">
    <header>
      <a class="brand" href="/"><Icon name={icons.waves}/>"Whale Matching"</a>
      <nav>
        <NavLink section=""><Icon name={icons.house}/>"Home"</NavLink>
        <NavLink section="match"><Icon name={icons.git_compare_arrows}/>"Match"</NavLink>
        if @is_researcher {
          <NavLink section="animals"><Icon name={icons.book_open}/>"Animals"</NavLink>
          <NavLink section="sightings"><Icon name={icons.binoculars}/>"Sightings"</NavLink>
          <NavLink section="answers"><Icon name={icons.list_checks}/>"Answers"</NavLink>
          <NavLink section="people"><Icon name={icons.users}/>"People"</NavLink>
        } else {
          <NavLink section="my-answers"><Icon name={icons.list_checks}/>"Your answers"</NavLink>
        }
      </nav>
      <div class="row">
        <a href="/account" aria-label="Your account"><Avatar name={@name}/></a>
        <button class="ghost" on.click={Server.sign_out("/")}>"Sign out"</button>
      </div>
    </header>
    <main class="flow">
      children()
      <drafts.UnsavedDrafts/>
    </main>
  </div>
}

view NavLink(section: Literal, children: view()) {
  // A hole in an address can't be empty.
  live address: Href = if section == "" { "/" } else { "/{section}" }

  <a href={@address} aria-current={if (router.segments().first() else "") == section { "page" }}>
    children()
  </a>
}
