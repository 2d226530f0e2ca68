// Tells the player that a slot couldn't be saved. Each slot has `shows_notice: false` and calls
// this, since Stet's own notice stays at the foot of the window, over whatever buttons are there.
import widgets/toasts

const time_for_notice: Duration = 15s

pub action warn() {
  skip if running

  toasts.show(
    "Your changes couldn't be saved on this device.",
    kind: :error,
    duration: time_for_notice,
  )

  // Meanwhile another would only say the same.
  await sleep(time_for_notice)
}
