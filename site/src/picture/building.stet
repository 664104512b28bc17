// Places the barge, the flying stones and the outline of a refused loop.
import shading { rgb, sin, smoothstep, vec2 }
import ../places { middle_of }
import ../world/works { Flight, Rejection, Works, flight_seconds, rejection_seconds }
import ./figures { Figure }
import ./glows { Glow, Lamp }
import ./props { Prop }
import ./scene { Scene }
import ./scenery { candlelight }
import ./terrain { sandstone }

const warning = rgb(1, 0.01, 0.02)

pub fn add_works(edit scene: Scene, works: Works, pile: Int) {
  at = works.barge + vec2(0, sin(scene.time * 0.9) * 0.07)
  scene.props.push(Prop { kind: :barge, at, half_size: vec2(4.4, 1.6), stones: F32(pile) })
  scene.lamps.push(Lamp { at, reach: 7, color: candlelight * scene.sky.night })
  for flight in works.flights { add_flight(edit scene, works, flight) }
  if works.rejection is some(rejection) { add_rejection(edit scene, rejection) }
}

fn add_flight(edit scene: Scene, works: Works, flight: Flight) {
  left = (flight.lands_at - scene.time) / flight_seconds
  if left > 1 { return }
  height = 4 * left * (1 - left)
  at = middle_of(flight.to).mix(works.barge, smoothstep(0, 1, left)) - vec2(0, height * 3)
  scene.figures.push(Figure {
    kind: :stone,
    at,
    size: 0.7 - left * 0.3,
    color: sandstone,
    phase: left * 5,
  })
}

// A cross marks where a walker would have been caught.
fn add_rejection(edit scene: Scene, rejection: Rejection) {
  strength = smoothstep(rejection_seconds, 0.6, scene.time - rejection.made_at)
  for refused in rejection.loops {
    corners = refused.corners().map(middle_of)
    for i, from in corners {
      scene.glows.push(Glow {
        from,
        to: corners[(i + 1) % 4],
        width: 0.06,
        color: warning,
        strength,
      })
    }
  }

  trap = middle_of(rejection.trap)
  for arm in [vec2(0.5, 0.5), vec2(0.5, -0.5)] {
    scene.glows.push(Glow {
      from: trap - arm,
      to: trap + arm,
      width: 0.14,
      color: warning,
      strength,
    })
  }
}
