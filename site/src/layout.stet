// What the screens share.
import avatar { Avatar }
import icons { Icon }
import router
import widgets/dialog
import widgets/toasts
import widgets/tooltips
import ../../src/account
import ../../src/regions
import ../../src/review
import ./sign_in { SignInAgain }

// Goes around every screen.
pub view Layout(children: view()) {
  <title>"The Calendar of Odd Days"</title>
  if Server.session_ended { <SignInAgain/> }

  // An invisible screen keeps its typing and its scroll position.
  <div class.signed-out={Server.session_ended}>children()</div>

  // The last title wins, and the screen's may be private.
  if Server.session_ended { <title>"Sign in again"</title> }
}

// Goes around the screens that need no account.
pub view Porch(children: view()) {
  <main class="porch">
    <hgroup>
      <Icon name={icons.calendar_search}/>
      <h1>"The Calendar of Odd Days"</h1>
      <p>"The desk's almanac of the days when demand changed, and it wasn't the weather."</p>
    </hgroup>
    children()
  </main>
}

// Goes around the desk's own screens.
pub view Shell(children: view()) in Layout {
  live name = await Server.account.my_name()
  live is_lead = await Server.account.is_lead()
  live all_regions = await Server.regions.list()
  live waiting = await Server.review.waiting_count()

  // Shows what the rest of the desk has done meanwhile.
  task live { await Server.follow_changes() }

  <div class="shell side">
    <header>
      <a class="brand" href="/"><Icon name={icons.calendar_search}/>"Odd Days"</a>
      <nav aria-label="Main">
        <NavLink to="/" section="/"><Icon name={icons.layout_grid}/>"Desk"</NavLink>
        <NavLink to="/review" section="/review">
          <Icon name={icons.inbox}/>
          "Review"
          if @waiting > 0 { <span class="badge warning count">"{@waiting}"</span> }
        </NavLink>
        if @is_lead {
          <NavLink to="/people" section="/people"><Icon name={icons.users}/>"People"</NavLink>
        }
        <small class="wide-only nav-heading">"Regions"</small>
        for named in @all_regions {
          <NavLink to="/regions/{named.id}" section="/regions/{named.id}" class="wide-only">
            <Icon name={icons.map_pin}/>
            {named.region.name}
          </NavLink>
        }
      </nav>
      <div class="row me">
        <a href="/account"><Avatar name={@name}/><span>{@name}</span></a>
        // This waits for unfinished saves itself, and holds even if the tab is closed meanwhile.
        <button class="ghost icon end" aria-label="Sign out" on.click={Server.sign_out("/")}>
          <Icon name={icons.log_out}/>
        </button>
      </div>
    </header>
    <main class="flow">children()</main>
  </div>
  <dialog.ConfirmDialog/>
  <toasts.ToastList/>
  <tooltips.Tooltips/>
}

// A link that's marked while the address is in `section`, which has up to two segments.
view NavLink(to: Href, section: Str, children: view(), ...a) {
  live segments = router.segments()
  live is_current = "/{@segments[..min(2, @segments.size)].join("/")}" == section

  <a href={to} aria-current={if @is_current { "page" }} ...>
    children()
  </a>
}

// An input and its label. If what's typed is refused, Stet puts the reason after the label, inside
// the div.
pub view Field(label: Str, ...input) {<div><label>{label} <input .../></label></div>}
