// What the screens share.
import drafts
import icons { Icon }
import locale
import messages { translate }
import router
import widgets/dialog
import widgets/toasts
import ../../src/account
import ./reminders { AdhaReminder, RamadanReminder }
import ./sign_in { SignInAgain }

pub view Layout(children: view()) {
  <title>{translate("Office Hours for Ramadan")}</title>
  if Server.session_ended { <SignInAgain/> }

  // An invisible screen keeps its typing and its scroll position.
  <div class.signed-out={Server.session_ended}>children()</div>
  <dialog.ConfirmDialog/>
  <toasts.ToastList/>

  // The last title wins, and the screen's may be private.
  if Server.session_ended { <title>{translate("Sign in again")}</title> }
}

// Goes around every screen, whether it's a visitor's or a member of staff's.
pub view Shell(children: view()) in Layout {
  live me = await Server.account.me()

  // An announcement has to reach the screens that are already open.
  task live { await Server.follow_changes() }

  <div class="shell">
    <header>
      <a class="brand" href="/"><Icon name={icons.moon_star}/>{translate("Office Hours")}</a>
      <nav>
        <NavLink to="/" label={translate("Plan a visit")}>
          <Icon name={icons.calendar_check}/>
        </NavLink>
        <NavLink to="/offices" label={translate("Offices")}>
          <Icon name={icons.building_2}/>
        </NavLink>
        <NavLink to="/ramadan" label={translate("Ramadan dates")}>
          <Icon name={icons.moon}/>
        </NavLink>
        <NavLink to="/adha" label={translate("Eid al-Adha")}><Icon name={icons.sparkles}/></NavLink>
        if @me?.is_coordinator == true {
          <NavLink to="/people" label={translate("People")}><Icon name={icons.users}/></NavLink>
        }
      </nav>
      <div class="row account-links">
        <LanguageLink/>
        if @me is some(me) {
          <a class="own-name" href="/account">{me.name}</a>
        } else {
          <a href="/sign-in">{translate("Staff sign-in")}</a>
        }
      </div>
    </header>
    <main class="flow">
      if @me?.is_coordinator == true {
        if router.segments().first() != "ramadan" { <RamadanReminder/> }
        if router.segments().first() != "adha" { <AdhaReminder/> }
      }
      <drafts.UnsavedDrafts/>
      children()
    </main>
  </div>
}

// It's written in the language that it leads to, for someone who can't read this one.
view LanguageLink() {
  if locale.language().starts_with("ar") {
    <a href={in_language("en")} lang="en">"English"</a>
  } else {
    <a href={in_language("ar")} lang="ar">"العربية"</a>
  }
}

// The fragment is kept too, since an invitation's code is there.
fn in_language(tag: Str) -> Href {
  fragment = router.fragment()
  if fragment.is_empty() { return router.with_current_query("?lang={tag}") }
  router.with_current_query("?lang={tag}#{fragment}")
}

view NavLink(to: Href, label: Str, children: view()) {
  live section = router.segments().first() else ""

  <a href={to} aria-current={if "{to}" == "/{@section}" { "page" }}>
    children()
    {label}
  </a>
}

// An input and its label. If what's typed is refused, Stet puts the reason after the label, inside
// the div.
pub view Field(label: Str, ...input) {<div><label>{label} <input .../></label></div>}
