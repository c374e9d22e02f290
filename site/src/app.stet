import widgets/toasts
import widgets/tooltips
import ./views/band_sum { BandSum }
import ./views/masthead { Masthead }

view Page() {
  <main class="dashboard">
    <Masthead/>
    <BandSum/>
    <tooltips.Tooltips delay={100ms}/>
    <toasts.ToastList/>
  </main>
}
