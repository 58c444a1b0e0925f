// A mill's price grid that recuts sample stems after every edit.
import icons { Icon }
import widgets/toasts
import ./desk
import ./pricing { Pricing }
import ./totals { Totals }
import ./yard { Yard }

view Page() {
  <div class="app">
    <header class="bar">
      <h1><Icon name={icons.tree_pine}/>"Cutting Grid"</h1>
    </header>
    <main>
      <div class="summary"><h2>{desk.mill.name}</h2><Totals/></div>
      <Pricing/>
      <Yard/>
    </main>
    <toasts.ToastList/>
  </div>
}
