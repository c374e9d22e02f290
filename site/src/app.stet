import widgets/toasts
import widgets/tooltips
import ./desk
import ./scope
import ./views/account_panel { AccountPanel }
import ./views/band_sum { BandSum }
import ./views/call_panel { CallPanel }
import ./views/customer_panel { CustomerPanel }
import ./views/masthead { Masthead }
import ./views/roll_panel { RollPanel }
import ./views/storage_warning { StorageWarning }
import ./views/timeline { Timeline }

view Page() {
  <main class="dashboard">
    <Masthead/>
    <StorageWarning/>
    <Timeline/>
    <BandSum/>
    <div class="workspace">
      <CallPanel/>
      <RollPanel/>
    </div>
    if scope.customer is some(name) { <AccountPanel name={name}/> }
    <CustomerPanel key={desk.ledgers_opened}/>
    <tooltips.Tooltips delay={100ms}/>
    <toasts.ToastList/>
  </main>
}
