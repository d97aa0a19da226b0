import icons { Icon }
import router

pub view Layout(children: view()) {
  <div class="shell side">
    <header>
      <a class="brand" href="/"><Icon name={icons.armchair}/>"Seat Log"</a>
      <nav>
        <a href="/" aria-current={current("")}><Icon name={icons.chart_line}/>"Overview"</a>
      </nav>
    </header>
    <main class="flow">children()</main>
  </div>
}

fn current(screen: Str) -> Literal? {
  if (router.segments().first() else "") == screen { "page" } else { none }
}
