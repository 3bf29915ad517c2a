// The frame around the screens that need an account.
import avatar { Avatar }
import icons { Icon }
import router
import widgets/dialog
import widgets/tooltips
import ../../src/account
import ./layout { Layout }

pub view Shell(children: view()) in Layout {
  live name = await Server.account.my_name()
  live is_lead = await Server.account.is_lead()

  task live { await Server.follow_changes() }

  <div class="shell">
    <header>
      <a class="brand" href="/"><Icon name={icons.clipboard_check}/>"Fresh Checks"</a>
      <nav>
        <NavLink href="/" section="runs"><Icon name={icons.activity}/>"Runs"</NavLink>
        <NavLink href="/runbooks" section="runbooks">
          <Icon name={icons.book_open}/>"Runbooks"
        </NavLink>
        <NavLink href="/history" section="history"><Icon name={icons.history}/>"History"</NavLink>
        if @is_lead {
          <NavLink href="/people" section="people"><Icon name={icons.users}/>"People"</NavLink>
        }
      </nav>
      <div class="row">
        <a class="person" href="/account" aria-label="Your account">
          <Avatar name={@name}/>
          <span class="wide-only">{@name}</span>
        </a>
        <button class="ghost small" on.click={Server.sign_out("/")}>"Sign out"</button>
      </div>
    </header>
    <main class="flow">children()</main>
  </div>
  <dialog.ConfirmDialog/>
  <tooltips.Tooltips/>
}

view NavLink(href: Href, section: Str, children: view()) {
  live is_current = (router.segments().first() else "runs") == section

  <a href={href} aria-current={if @is_current { "page" }}>
    children()
  </a>
}
