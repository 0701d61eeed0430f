// The frame around the screens that need an account.
import avatar { Avatar }
import icons { Icon }
import router
import widgets/dialog
import widgets/toasts
import widgets/tooltips
import ../../src/account
import ./layout { Layout }

pub view Shell(children: view()) in Layout {
  live name = await Server.account.my_name()
  live is_leader = await Server.account.is_leader()
  live section = router.segments().first() else "trips"

  // Shows what everyone else has done meanwhile.
  task live { await Server.follow_changes() }

  <div class="shell">
    <header>
      <a class="brand" href="/"><Icon name={icons.flame_kindling}/>"Who Carries the Stove"</a>
      <nav>
        <a href="/" aria-current={if @section == "trips" { "page" }}>
          <Icon name={icons.tent_tree}/>"Trips"
        </a>
        <a href="/families" aria-current={if @section == "families" { "page" }}>
          <Icon name={icons.house}/>"Families"
        </a>
        if @is_leader {
          <a href="/people" aria-current={if @section == "people" { "page" }}>
            <Icon name={icons.key_round}/>"Accounts"
          </a>
        }
      </nav>
      <div class="row">
        <a class="account-link" href="/account" aria-label="Your account" data-tip="Your account">
          <Avatar name={@name}/>
        </a>
        <button
          class="ghost icon"
          aria-label="Sign out"
          data-tip="Sign out"
          on.click={Server.sign_out("/")}
        >
          <Icon name={icons.log_out}/>
        </button>
      </div>
    </header>
    <main class="flow">children()</main>
  </div>
  <dialog.ConfirmDialog/>
  <toasts.ToastList/>
  <tooltips.Tooltips/>
}
