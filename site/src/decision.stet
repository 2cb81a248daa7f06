// What a press decides on. The server refuses it unless that's what is saved.
import calls { CallError, Seen }

// Holds on to what the person saw until a refusal has told them of a change, so that no
// interruption lets an old press through. `calls.deciding_on` doesn't, since it takes a change that
// comes with a sign-in or a save for the person's own, and forgets old ones.
pub helper held_until_refused<T: Owned + Copy + Equal>(shown: T) {
  var held = shown
  var shown_before: T? = none   // It's none after a refusal or a save of their own.
  var unanswered: List<T> = []  // what each press that's on its way will leave, oldest first

  // A change that's undone as they watch still stops a press, since they may be going by it. What's
  // held would then match again, so this holds the value that was undone, which doesn't.
  task watch {
    restart on shown

    if shown == @held and @shown_before is some(undone) { @held = undone }
    @shown_before = shown
  }

  // Makes a call with what they saw. Once that's refused for a change, they may press again.
  pub fn send(call: fn(Seen<T>) fails CallError) {
    await send_change(_ => {}, call)
  }

  // The same, for a button that stays. `own_change` says what its call does to the value, so that
  // they can press again, even before the reply.
  pub fn send_change(own_change: fn(edit T), call: fn(Seen<T>) fails CallError) {
    var value = @unanswered.last() else @held

    // allow(unchecked-edit): a refresh never brings this up to date.
    seen = Seen.of(value)
    own_change(edit value)
    @unanswered.push(value)
    on_exit(() => { _ = @unanswered.remove(0) })

    await call(seen) catch e {
      if e.code == "changed_elsewhere" { (@held, @shown_before) = (shown, none) }
      fail e
    }

    allow_for(own_change)
  }

  // Says what their own save has changed, so that it doesn't stop their next press.
  pub fn allow_for(own_change: fn(edit T)) {
    own_change(edit @held)
    @shown_before = none
  }
}
