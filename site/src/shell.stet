// The frame around every screen that needs an account.
import avatar { Avatar }
import icons { Icon }
import router
import widgets/dialog
import widgets/toasts
import ../../src/account
import ./layout { Layout }

pub view Shell(children: view()) in Layout {
  live me = await Server.account.me()

  // This keeps every screen up to date with what the others are doing.
  task live { await Server.follow_changes() }

  <div class="shell">
    <header class="dark">
      <a class="brand" href="/" aria-label="Miles Behind the Truck">
        <Icon name={icons.truck}/><span>"Miles Behind the Truck"</span>
      </a>
      <nav>
        <a href="/workshop" aria-current={current("workshop")}>
          <Icon name={icons.wrench}/>"Workshop"
        </a>
        <a href="/trailers" aria-current={current("trailers")}>
          <Icon name={icons.container}/>"Trailers"
        </a>
        <a href="/trips" aria-current={current("trips")}><Icon name={icons.route}/>"Trips"</a>
        <a href="/plans" aria-current={current("plans")}><Icon name={icons.signpost}/>"Plans"</a>
        if @me.may_manage {
          <a href="/people" aria-current={current("people")}><Icon name={icons.users}/>"People"</a>
        }
      </nav>
      <div class="row">
        <a class="account-link" href="/account" aria-label="Your account">
          <Avatar name={@me.name}/>
          <span class="wide-only">{@me.name}</span>
        </a>
        <button
          class="ghost icon"
          aria-label="Sign out"
          title="Sign out"
          on.click={Server.sign_out("/")}
        >
          <Icon name={icons.log_out}/>
        </button>
      </div>
    </header>
    <main class="flow">children()</main>
  </div>
  <dialog.ConfirmDialog/>
  <toasts.ToastList/>
}

fn current(section: Str) -> Literal? {
  if router.segments().first() == section { "page" } else { none }
}
