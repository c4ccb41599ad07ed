// When the slider's thumbs become the selection. The browser moves a thumb for any finger, even one
// that's scrolling, so a finger only chooses by a tap or a sideways slide.
import ./press { Pointer, Press }
import ./selection { Band }

// What the slider hears. `input` means that the browser has moved a thumb.
pub type Signal = down(Pointer) | move(Pointer) | input | up | cancel

// Only the latest press is followed, and `before` is the band as it was then.
type Hold = free | pressed(press: Press, before: Band) | canceled

// `is_touched` says whether any finger is on the slider, whether or not its press is followed.
pub type Grip { hold: Hold = :free, pub is_touched: Bool = false }

pub fn Grip.new() -> Grip { Grip {} }

// Returns the band to choose, if any. `band` is the one that's selected, and `thumbs` is the one
// that the slider shows.
pub fn Grip.hear(edit self, signal: Signal, band: Band, thumbs: Band) -> Band? {
  was = @hold
  @hold = @hold_after(signal, band)
  match (signal, was) {
    // The mouse and the keys choose at once.
    (:input, _) if not @is_touched => thumbs

    // A slide chooses as it sets off and as it goes, and is undone if the browser takes it over.
    (:move(_), _) if @hold.is_sliding() and not was.is_sliding() => thumbs
    (:input, _) if was.is_sliding() => thumbs
    (:cancel, :pressed(_, before)) if was.is_sliding() => before

    // A tap chooses when it lifts. So does a finger that was left behind when another lifted.
    (:up, :pressed(press, _)) if @is_touched and press.gesture == :tap => thumbs
    (:up, :free) if @is_touched => thumbs
    else => none
  }
}

fn Grip.hold_after(self, signal: Signal, band: Band) -> Hold {
  match (signal, @hold) {
    (:down(pointer), _) => :pressed(Press(pointer), band)
    (:move(pointer), :pressed(press, before)) if @is_touched =>
      :pressed(press.moved_to(pointer), before)
    (:move(_) | :input, _) => @hold
    (:up, _) => :free
    (:cancel, _) => :canceled
  }
}

fn Hold.is_sliding(self) -> Bool { self is :pressed(press, _) and press.gesture == :slide }
