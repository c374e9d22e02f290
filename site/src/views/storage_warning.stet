import widgets/toasts
import ../call_log

const not_kept = "This browser couldn't keep your latest changes to the calls, so a reload will lose them. “Save calls” writes a copy."

pub view StorageWarning() {
  // The top of the page is out of sight by then.
  task tell_at_once {
    run while call_log.has_failed_to_keep

    toasts.show(not_kept, kind: :error, duration: 15s)
  }

  <NotKept/>
  if call_log.is_real and call_log.has_failed_to_read {
    <p class="alert warning" role="status">
      "This browser couldn't read all the calls that it may have kept, so some may be missing."
    </p>
  }
}

pub view NotKept() {
  if call_log.is_real and call_log.has_failed_to_keep { <p class="alert danger">{not_kept}</p> }
}
