// Why a field was refused. The complaint covers some of the controls, so it doesn't stay.

pub helper fading_complaint(on.fade) {
  pub var reason: Text? = none

  pub action make(take given: Text) {
    restart if running

    @reason = given
    await sleep(6s)
    @reason = none
    on.fade()
  }

  pub fn withdraw() {
    make.stop()
    @reason = none
  }
}

// It floats above the form that it's in.
pub view Complaint(reason: Text?) {
  if reason is some(words) { <p class="complaint" role="alert">{words}</p> }
}
