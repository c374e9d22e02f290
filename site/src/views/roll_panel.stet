import ../desk
import ../rules/rolls { period_days, periods }
import ../scope
import ./filters { Chips, Regions }
import ./roll_chart { RollChart }
import ./roll_layout { Layout }

// A phone gets a narrower drawing with fewer periods, so that its text stays large enough to read.
const narrow_screen = "(width < 700px)"

pub view RollPanel() {
  var is_narrow = Window.matches_media(narrow_screen)
  live width = if @is_narrow { 380.0 } else { 880.0 }
  live shown = periods(scope.invoices, desk.day, if @is_narrow { 2 } else { 4 }, scope.band)
  live layout = Layout(@shown, @width)

  task follow_width {
    loop {
      await Window.wait_for(["resize"])
      @is_narrow = Window.matches_media(narrow_screen)
    }
  }

  <section class="card panel" id="rolls" tabindex="-1">
    <header>
      <hgroup>
        <h2>"How balances rolled"</h2>
        if scope.band is some(band) {
          <p>"Just the invoices that were in “{band.label}” on one of these dates."</p>
        } else {
          <p>"What became of each band, {period_days} days at a time."</p>
        }
      </hgroup>
      <Chips/>
    </header>
    <Regions/>
    if @layout.ribbons.is_empty() {
      <p class="empty">"Nothing was open here on any of the chart's dates."</p>
    } else {
      <RollChart layout={@layout} width={@width}/>
    }
    <ul class="legend">
      <li><span class="swatch added"></span>"Newly invoiced"</li>
      <li><span class="swatch cleared"></span>"Paid or credited"</li>
      <li><span class="pill">"%"</span>"Share that rolled on to the next band, unpaid"</li>
    </ul>
  </section>
}
