// The house cut open, with each layer drawn as far as it has got.
import ../rules/materials { Zone }
import ../rules/snapshot { Seen, Snapshot }
import ./scenery { Blower, Household, Inspector, Outdoors, Van, Worker, light_at }
import ./shapes { Area, Peeled, frame, peel }
import ./textures { Textures }

const under_roof = "M162 146V118L350 24L538 118V146Z"

pub view Cutaway(snapshot: Snapshot, hour_of_day: Int, label: Str) {
  <svg
    class="cutaway sky-{light_at(hour_of_day).name}"
    viewBox="0 0 700 380"
    preserveAspectRatio="xMidYMax meet"
    role="img"
    aria-label={label}
  >
    <defs>
      <Textures/>
      <clipPath id="indoors"><path d="{under_roof}M162 146H538V360H162Z"/></clipPath>
    </defs>
    <Outdoors hour_of_day={hour_of_day}/>
    <Household residents={snapshot.residents}/>
    if snapshot.layers.any(seen => seen.has_crew) { <Van/> }
    <BareHouse/>
    for zone in Zone.all { <Layers zone={zone} lane={snapshot.lane(zone)}/> }
  </svg>
}

view BareHouse() {
  <rect x="452" y="28" width="28" height="60" fill="#a5553f"/>
  <rect x="448" y="24" width="36" height="7" fill="#7f4030"/>
  <path d="M150 286V116L350 16L550 116V286Z" fill="#e2c08f" stroke="#5b4630" stroke-width="2"/>
  <path d="M148 286H552V356H560V368H140V356H148Z" fill="#b9b6ae" stroke="#5c5a55" stroke-width="2"/>
  <path d={under_roof} fill="url(#studs)"/>
  <path d={under_roof} fill="#2a1c10" opacity="0.35"/>
  <Patch area={frame(:wall)} fill="url(#studs)"/>
  <Patch area={frame(:crawl)} fill="url(#blocks)"/>
  <path class="roof" d="M126 126L350 14L574 126"/>
}

view Patch(area: Area, ...rect) {
  <rect x={area.x} y={area.y} width={area.width} height={area.height} .../>
}

view Layers(zone: Zone, lane: [Seen]) {
  <g class="drawn-{zone.name}">
    <g clip-path="url(#indoors)">
      for depth, seen in lane key seen.layer.id {
        if seen.stage != :planned {
          <InPlace seen={seen} area={peel(zone, depth, lane.size).whole}/>
        }
      }
      // These come last, so that a buried layer shows through whatever covers it.
      for depth, seen in lane key seen.layer.id {
        <Outline seen={seen} shape={peel(zone, depth, lane.size)}/>
      }
    </g>
    for depth, seen in lane key seen.layer.id {
      strip = peel(zone, depth, lane.size).exposed
      if seen.has_crew and seen.layer.material.needs_blower() { <Blower to={strip}/> }
      if seen.has_crew { <Worker strip={strip}/> }
      if seen.has_inspector { <Inspector strip={strip}/> }
    }
    for depth, seen in lane key seen.layer.id {
      <Pin seen={seen} number={depth + 1} strip={peel(zone, depth, lane.size).exposed}/>
    }
  </g>
}

view InPlace(seen: Seen, area: Area) {
  // A layer stays in place while it's repaired.
  done = if seen.round > 0 {
    area
  } else {
    area.filled(F64(seen.labor_done) / F64(seen.layer.work_in(0).labor))
  }

  <Patch class="in-place material-{seen.layer.material.name}" area={done}/>
  <Patch class="shadow" area={Area { ..done, x: done.x - 3.0, width: 3.0 }}/>
  if seen.stage == :drying { <Patch class="wet" area={done} fill="url(#wet)"/> }
}

view Outline(seen: Seen, shape: Peeled) {
  if seen.gets_buried {
    <Patch class="hidden-part" area={shape.whole}/>
    <Patch class="buried-part material-{seen.layer.material.name}" area={shape.exposed}/>
  } else if seen.stage == :planned {
    <path
      class="to-come"
      d="M{shape.exposed.x} {shape.exposed.bottom()}V{shape.exposed.y}h{shape.exposed.width}"
    />
  }
}

view Pin(seen: Seen, number: Int, strip: Area) {
  <g
    class="marker stage-{seen.stage.name} material-{seen.layer.material.name}"
    transform="translate({strip.middle()} {strip.y + 14.0})"
  >
    <circle class="disc" r="9"/>
    <text class="digit" y="4">"{number}"</text>
    if seen.stage == :uninspected {
      <circle cx="11" cy="-5" r="6" fill="#b45f06"/>
      <text class="sign" x="11" y="-1.5">"?"</text>
    } else if seen.stage == :failed {
      <circle cx="11" cy="-5" r="6" fill="#d92d20"/>
      <text class="sign" x="11" y="-1.5">"×"</text>
    } else if seen.stage == :done and seen.layer.inspection is not none and not seen.gets_buried {
      <circle cx="11" cy="-5" r="6" fill="#1e8449"/>
      <path class="tick" d="M8-5l2 2.5l4-5"/>
    }
    if seen.gets_buried or seen.gets_torn_out {
      <g class="tag" class.torn={not seen.gets_buried}>
        <rect x="-24" y="12" width="48" height="15" rx="3"/>
        <text y="23">
          if seen.gets_buried { "Buried" } else { "Tear out" }
        </text>
      </g>
    }
  </g>
}
