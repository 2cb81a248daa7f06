// What a press decides on. The server refuses it unless that's what is saved.
import calls { CallError, Seen }

// Holds on to what the person saw until a refusal has told them of a change, so that no
// interruption lets an old press through. `calls.deciding_on` doesn't, since it takes a change that
// comes with a sign-in or a save for the person's own, and forgets old ones.
pub helper deciding_on<T: Owned + Copy + Equal>(shown: T) {
  var known = shown
  var other: T? = none  // the last value on show that wasn't the known one

  // allow(unchecked-edit): a refresh never brings this up to date.
  pub live seen = Seen.of(@known)

  // A change that's undone as they watch still stops a press, since they may be going by it.
  task watch {
    restart on shown

    if shown == @known { @known = @other else return }

    @other = shown
  }

  // Makes the call that takes `seen`. Once that's refused for a change, they may press again.
  pub fn send(call: fn() fails CallError) {
    await call() catch e {
      if e.code == "changed_elsewhere" { (@known, @other) = (shown, none) }
      fail e
    }
  }

  // Says what their own save has changed, so that it doesn't stop their next press.
  pub fn allow_for(own_change: fn(edit T)) {
    own_change(edit @known)
    @other = none
  }
}
