// The frame of the public board.
import icons { Icon }
import locale
import ../layout { Layout, NavLink }
import ../say { say }

pub view BoardLayout(children: view()) in Layout {
  <title>{say(:title)}</title>
  <div class="shell">
    <header>
      <a class="brand" href="/"><Icon name={icons.bus}/>{say(:brand)}</a>
      <nav>
        <NavLink to="/"><Icon name={icons.route}/>{say(:home)}</NavLink>
        <NavLink to="/questions"><Icon name={icons.messages_square}/>{say(:questions)}</NavLink>
        <NavLink to="/villages"><Icon name={icons.map_pin}/>{say(:villages)}</NavLink>
      </nav>
      <div class="row screen-only" style.--gap="0">
        if locale.language().starts_with("hi") {
          <a class="button ghost small" href="?lang=en" lang="en">"English"</a>
        } else {
          <a class="button ghost small" href="?lang=hi" lang="hi">"हिन्दी"</a>
        }
        <a class="button ghost small" href="/crew">{say(:crew)}</a>
      </div>
    </header>
    <main class="flow">children()</main>
  </div>
}

// One figure in a `<dl class="stats">`.
pub view Stat(label: Str, figure: Str) { <div><dt>{label}</dt><dd>{figure}</dd></div> }
