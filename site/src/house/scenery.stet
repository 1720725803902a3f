// All that surrounds the layers in the cutaway: the time of day, and who is at the house.
import ../rules/snapshot { Residents }
import ./shapes { Area }

const ground = 316.0

pub type Light = day | twilight | night

pub table light_at(hour_of_day: Int) -> Light {
  8..=16           => :day
  6..=7 or 17..=18 => :twilight
  else             => :night
}

pub view Outdoors(hour_of_day: Int) {
  is_night = light_at(hour_of_day) == :night

  // The sun is up from 6 am to 6 pm, and the moon for the other twelve hours.
  across = F64((hour_of_day + if is_night { 6 } else { 18 }) % 24) / 12.0

  <circle
    cx={30.0 + 90.0 * across}
    cy={52.0 + 900.0 * (across - 0.5) * (across - 0.5)}
    r={if is_night { 12 } else { 19 }}
    fill={if is_night { "#e8ecf7" } else { "#ffd75e" }}
  />
  <g class="land" class.unlit={is_night}>
    <path
      d="M-900 316Q-500 200-150 290Q40 230 260 300Q560 220 820 285Q1200 200 1600 316Z"
      fill="#b5d2a8"
    />
    <path d="M655 316V235" stroke="#6b4f35" stroke-width="9"/>
    <circle cx="655" cy="195" r="34" fill="#6ba368"/>
    <circle cx="631" cy="224" r="25" fill="#5d965c"/>
    <circle cx="676" cy="222" r="27" fill="#548c55"/>
    <rect x="-900" y={ground} width="2500" height="64" fill="#6f563f"/>
    <rect x="-900" y={ground} width="2500" height="6" fill="#6ea35c"/>
  </g>
}

pub view Household(residents: Residents) {
  if residents != :away {
    <g class="family">
      <Person x={584.0} y={ground} shirt="#8b5cc9"></Person>
      <Person x={608.0} y={ground} shirt="#e0705a" scale={0.65}></Person>
    </g>
  }
  <g class="household" class.alarm={residents == :caught_at_home}>
    <rect x="566" y="335" width="130" height="22" rx="4"/>
    <text x="631" y="350">
      match residents {
        :home => "Residents home"
        :away => "Residents away"
        :caught_at_home => "Should be away!"
      }
    </text>
  </g>
}

pub view Van() {
  <g class="van">
    <path d="M10 306V284l12-22H100V306Z" fill="#f7f5ef" stroke="#59666b" stroke-linejoin="round"/>
    <path d="M16 283l9-16H38v16Z" fill="#8fb9cf"/>
    <path d="M10 293H100" stroke="#1f6f78" stroke-width="5"/>
    for x in [30, 82] {
      <circle cx={x} cy="307" r="6" fill="#ccc" stroke="#2b2f33" stroke-width="6"/>
    }
  </g>
}

// The hose runs up the outside wall, and then along the floor to the work.
pub view Blower(to: Area) {
  <g class="blower">
    <path class="hose" d="M128 300H140V{to.bottom() - 4.0}H{to.middle()}l16-14"/>
    <path d="M106 280H136l-5 14V312H111V294Z" fill="#e2572b" stroke="#7a2a12"/>
    <circle cx="121" cy="310" r="6" fill="#2b2f33"/>
  </g>
}

// People are drawn smaller where there's less headroom.
fn scale_in(strip: Area) -> F64 {
  if strip.height > 80.0 { 1.15 } else { 0.7 }
}

pub view Worker(strip: Area) {
  <Person
    x={strip.x + strip.width - 10.0}
    y={strip.bottom()}
    shirt="#ff7a1a"
    scale={scale_in(strip)}
  >
    <path class="worker" d="M-9-43a9 9 0 0 1 18 0h2v2H-11v-2Z" fill="#ffd21f" stroke="#8a6d00"/>
    <path d="M-7-24H7" stroke="#fff8c9" stroke-width="2.5"/>
  </Person>
}

pub view Inspector(strip: Area) {
  <Person x={strip.x + 16.0} y={strip.bottom()} shirt="#34495e" scale={scale_in(strip)}>
    <path class="inspector" d="M-9-43a9 9 0 0 1 18 0h2v2H-11v-2Z" fill="white" stroke="#59666b"/>
    <rect x="6" y="-31" width="11" height="14" rx="1" fill="white" stroke="#6b4f35"/>
  </Person>
}

view Person(x: F64, y: F64, shirt: Literal, scale: F64 = 1.0, children: view()) {
  <g transform="translate({x} {y}) scale({scale})">
    <path d="M-3.5-2V-17M3.5-2V-17" stroke="#27364a" stroke-width="5.5" stroke-linecap="round"/>
    <path d="M-6-32l-5 13M6-32l5 13" stroke={shirt} stroke-width="4" stroke-linecap="round"/>
    <rect x="-7" y="-35" width="14" height="20" rx="3" fill={shirt}/>
    <circle cy="-41" r="6.5" fill="#c98f65"/>
    children()
  </g>
}
