import ../model/rig { Monitor }
import ../model/stream { Range }

test "every point of both streams is well inside the picture, and below the figures" (
  bow: Monitor,
  blowing: Wind,
) {
  rig = Rig { bow: Monitor { ..bow, is_open: true } }
  places = stream.all(rig, Range { wind: blowing })[0].points + stream.all(rig)[0].points
  zoom = zoom_to_fit(places)
  for place in places {
    spot = monitor + Spot { x: feet(place.ahead) - 24.0, y: feet(place.starboard) } * zoom
    expect 50.0 < spot.x < 950.0 and 160.0 < spot.y < 640.0
  }
}
