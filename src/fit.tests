import ./plan as plans
import ./scan as scans
import ./warehouses { scan_of, warehouse }

test "a pose that's a little off is drawn back to the true one" {
  tiles = warehouse(1, 70, 50)
  posed = scan_of(tiles, each(0.0, 17.0), seen_width: 70)
  landmarks = Landmarks.of(tiles, posed.scan) else panic("both have walls")
  turned = landmarks.turned(posed.pose, posed.pose.degrees + 1.5)
  start = Pose { ..turned, shift: turned.shift.plus(Point { x: 1.2, y: -0.7 }) }

  expect landmarks.distance(start, posed.pose) > 2.0
  expect landmarks.distance(landmarks.refined_by_score(start), posed.pose) < 0.3
  expect landmarks.fit(posed.pose) == 100
  expect landmarks.fit(landmarks.turned(posed.pose, 60.0)) < 10
}

test "there's nothing to fit if either map has no wall with floor beside it" {
  (plan, scan) = each(("...", ".#."), ("###", ".#."), (".#.", "..."), (".#.", "#?."))
  expect Landmarks.of(plans.parse(plan).tiles, scans.parse(scan)) is none
}
