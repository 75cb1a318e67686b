type Finger = thumb | index | middle
type Change = lift | slide | interrupt

test "a tool is worked by a finger that's been alone since it landed, and by no other" (
  changes: List<(Finger, Change)>,
) {
  var hand = Hand(), down = Set<Finger>(), alone: Finger? = none, has_slid = false
  for k, (finger, change) in changes {
    event = PointerEvent { id: Int(finger), x: F64(k) * 50.0, y: F64(Int(finger)), touch: true }
    if not down.has(finger) {
      hand.press(event)
      (alone, has_slid) = (if down.is_empty() { some(finger) } else { none }, false)
      down.add(finger)
      continue
    }

    match change {
      :slide => {
        expect (hand.move(event) is some(:drag(_))) == (alone == finger)
        has_slid = true
        continue
      }
      :lift => expect hand.lift(event) == (alone == finger and not has_slid)
      :interrupt => hand.cancel(event)
    }

    _ = down.swap_remove(finger)
  }
}
