// What the screens share.
import avatar { Avatar }
import editing { Draft }
import icons { Icon }
import locale
import router
import widgets/dialog
import widgets/toasts
import ../../share/calendar { Period }
import ../../src/account
import ./sign_in { SignInAgain }
import ./words { say }

// Goes around every screen, including the sign-in form.
pub view Layout(children: view()) {
  <title>{say(:app_name)}</title>
  if Server.session_ended { <SignInAgain/> }

  // An invisible screen keeps its typing and its scroll position.
  <div class.signed-out={Server.session_ended}>children()</div>
  <dialog.ConfirmDialog/>
  <toasts.ToastList/>

  // The last title wins, and the screen's may be private.
  if Server.session_ended { <title>{say(:sign_in_again)}</title> }
}

// Goes around the screens that need no account.
pub view Doorway(children: view()) in Layout { <main class="flow narrow">children()</main> }

// Goes around the screens that need one.
pub view Shell(children: view()) in Layout {
  live name = await Server.account.my_name()
  live is_officer = await Server.account.is_officer()

  task live { await Server.follow_changes() }

  <div class="shell">
    <header>
      <a class="brand" href="/"><Icon name={icons.fish_symbol}/>{say(:app_name)}</a>
      <nav class.crowded={@is_officer}>
        <NavLink to="/"><Icon name={icons.waves}/>{say(:river)}</NavLink>
        <NavLink to="/closures"><Icon name={icons.ban}/>{say(:closures)}</NavLink>
        if @is_officer {
          <NavLink to="/fishers"><Icon name={icons.users}/>"Fishers"</NavLink>
          <NavLink to="/rice"><Icon name={icons.wheat}/>"Rice"</NavLink>
          <NavLink to="/stretches"><Icon name={icons.git_fork}/>"Stretches"</NavLink>
          <NavLink to="/record"><Icon name={icons.scroll_text}/>"Record"</NavLink>
        } else {
          <NavLink to="/my-rice"><Icon name={icons.wheat}/>{say(:your_rice)}</NavLink>
        }
      </nav>
      <div class="row">
        <LanguageLink/>
        <a href="/account" aria-label={say(:your_account)} title={@name}><Avatar name={@name}/></a>
        <button class="ghost small" on.click={Server.sign_out("/")}>{say(:sign_out)}</button>
      </div>
    </header>
    <main class="flow">children()</main>
  </div>
}

// Its name is in the language that it leads to, for someone who can't read this one.
pub view LanguageLink(shows_name: Bool = false) {
  live is_bangla = locale.language() == "bn"
  live name = if @is_bangla { "English" } else { "বাংলা (Bangla)" }

  <a
    class="button ghost small"
    href={router.with_current_query("?lang={if @is_bangla { "en" } else { "bn" }}")}
    aria-label={@name}
    title={@name}
  >
    <Icon name={icons.languages}/>
    if shows_name { {@name} }
  </a>
}

view NavLink(to: Href, children: view()) {
  live is_current = "{to}" == "/{router.segments().first() else ""}"

  <a href={to} aria-current={if @is_current { "page" }}>
    children()
  </a>
}

// An input and its label. If what's typed is refused, Stet puts the reason after the label, inside
// the div.
pub view Field(label: Str, ...input) {<div><label>{label} <input .../></label></div>}

pub view FormButtons(label: Str, on.cancel) {
  <footer>
    <button type="button" on.click={on.cancel()}>"Cancel"</button>
    <button class="primary">{label}</button>
  </footer>
}

pub view PeriodFields(edit days: Draft<Period>) {
  <div class="field-pair">
    <Field label="First day" type="date" value={edit @days.first} required/>
    <Field label="Last day" type="date" value={edit @days.last} required/>
  </div>
}
