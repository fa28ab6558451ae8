// The pier and what stands on it.
import ../model/drill { containers, pier }
import ../model/space { Block }
import ../model/wind { Wind }
import ./perspective { Solid, at, carried_from, standing_on }
import ./sketch { Spot, scatter }

pub view Pier() {
  <g class="pier"><Solid block={pier} color="#6b6577"/></g>
  for ahead in -200..=Int(pier.fore) by 9 {
    <path
      class="pile"
      transform={standing_on(at(F64(ahead), F64(pier.starboard), 0.0))}
      d="M0 .5V-7.4"
    />
  }
  for ahead in -130..=Int(pier.fore) by 59 {
    <g transform={standing_on(at(F64(ahead), F64(pier.port), F64(pier.top)))}>
      <ellipse cx="2" cy="2.5" rx="16" ry="2.5" fill="url(#glow)"/>
      <path class="lamp-post" d="M0 0V-20Q0-22 2.5-22"/>
      <circle cx="2.5" cy="-21.4" r="7" fill="url(#glow)"/>
      <circle cx="2.5" cy="-21.4" r="0.8" fill="#ffe9b8"/>
    </g>
  }
}

const container_colors: [Literal] = ["#3f8f8a", "#c9793c", "#4d6fb0"]

pub view Containers() {
  <g class="containers">
    for row in 0..2 {
      for tier in 0..4 {
        port = containers.port + i16(row * 8)
        bottom = containers.bottom + i16(tier * 9)
        <Solid
          block={Block { ..containers, port, starboard: port + 8, bottom, top: bottom + 9 }}
          color={container_colors[(row + tier) % 3]}
        />
      }
    }
    for ahead in Int(containers.aft) + 2..Int(containers.fore) by 2 {
      base = at(F64(ahead), F64(containers.starboard), F64(containers.bottom))
      <path
        class="rib"
        transform={standing_on(base)}
        d="M0 0V{containers.bottom - containers.top}"
      />
    }
  </g>
}

pub type Fire = burning | dying | out

pub view Target(block: Block, fire: Fire, wind: Wind) {
  live ahead = F64(block.aft + block.fore) / 2.0
  live seat = at(@ahead, F64(block.port), F64(block.top))

  // Even in still air, smoke wanders a little as it rises.
  live lean = if wind.is_still() { Spot { x: 7.0 } } else { carried_from(@seat, wind) * 1.4 }

  <g class="fire-{fire.name}" class.windy={not wind.is_still()}>
    <g transform={standing_on(@seat)} style.--lean-x="{@lean.x}px" style.--lean-y="{@lean.y}px">
      for puff in 0..6 {
        <circle
          class="smoke"
          cx={scatter(puff, 14) * 6.0 - 3.0}
          cy="-5"
          r="4"
          style.animation-delay="{-F64(puff) * 0.6}s"
        />
      }
      <g class="flames">
        <circle cy="-4" r="26" fill="url(#glow)"/>
        for i, (x, size) in [(-4.0, 0.7), (4.0, 0.8), (0.0, 1.15)] key i {
          <g transform="translate({x} 1) scale({size})">
            <g class="flame" style.animation-delay="{-scatter(i, 15)}s">
              <path fill="#ff7134" d={flame}/>
              <path fill="#ffd65c" transform="scale(0.6)" d={flame}/>
            </g>
          </g>
        }
      </g>
    </g>
    <g class="target">
      <Solid block={block} color="#f3e9da"/>
      <g
        class="bullseye"
        transform={standing_on(
          at(@ahead, F64(block.starboard), F64(block.bottom + block.top) / 2.0)
        )}
      >
        <circle r="4.8" fill="none" stroke-width="1.6"/>
        <circle r="2" stroke="none"/>
      </g>
    </g>
  </g>
}

const flame = "M-3.5 0C-7-6-1-9 .5-17C2-11 7-7 3.5 0Z"
