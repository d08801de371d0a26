import ../helpers { center, dropped_on, fallen_among, run, toss_in }
import ../turnout
import ../viewpoint { Viewpoint }

test "from every viewpoint, a sofa covers its bearers, and its rider sits between its halves" {
  var show = dropped_on(turnout.audience(1), :sofa, 3.0)
  run(edit show, 2.0)
  toss_in(edit show, :surfer, luck: 0)
  run(edit show, 2.0)
  for viewpoint in Viewpoint.all {
    for (width, height) in [(1280.0, 720.0), (390.0, 640.0)] {
      pieces =
        back_to_front(show, Camera(viewpoint.shot(center(show), height > width), width, height))
      sofa = position(pieces, :thing(0))
      expect sofa < position(pieces, :thing(1)) < position(pieces, :near_half_of_sofa(0))
      for hand, _ in show.crowd.grips.spots { expect position(pieces, :person(hand.person)) < sofa }
    }
  }
}

fn position(pieces: [Piece], piece: Piece) -> Int {
  pieces.find(piece) else panic("it isn't painted")
}

test "people who have left aren't painted" {
  show = Show(turnout.audience(1, turnout: :thin_patches))
  pieces = back_to_front(show, Camera(Viewpoint.hall.shot(none, false), 1280.0, 720.0))
  for i, person in show.crowd.people { expect pieces.has(:person(i)) == person.is_here }
}

test "only onlookers in front of a lift fade, and only while it lasts" {
  var show = fallen_among(turnout.audience(1))
  camera = Camera(Viewpoint.close.shot(center(show), false), 1280.0, 720.0)
  for (seconds, is_lifting) in [(1.9, false), (1.1, true), (3.0, false)] {
    run(edit show, seconds)
    faded = show.crowd.people.filter(person => opacity_of(person, show, camera) < 1.0)
    expect (faded.size > 10) == is_lifting and faded.is_empty() != is_lifting
    expect faded.all(person => person.feet.y < 3.6 and not person.intent.is_helping)
  }
}
