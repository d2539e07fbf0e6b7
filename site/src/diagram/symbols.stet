// The symbol for each kind of part. Each is drawn about its own middle, pointing east.
import ../rules/part { Facing, Kind }

pub view Symbol(kind: Kind, facing: Facing = :east, is_on: Bool = false) {
  <g class="symbol" class.on={is_on} transform="rotate({facing.degrees})">
    match kind {
      :valve => {
        <path class="body switched" d="M-19 -13 L19 13 V-13 L-19 13 Z"/>
        <rect class="lever" x="-18" y="-3" width="36" height="6" rx="3"/>
      }
      :one_way => {
        <rect class="body" x="-19" y="-12" width="38" height="24" rx="5"/>
        <path class="solid" d="M-9 -7 L6 0 L-9 7 Z M7 -8 h2.5 v16 h-2.5 Z"/>
      }
      :pump => {
        <circle class="body switched" r="21"/>
        <circle class="rotor" r="15.5" pathLength="12"/>
        <path class="solid glyph" d="M-6 -9 L10 0 L-6 9 Z"/>
      }
      :doser => {
        <rect class="body switched" x="-19" y="-19" width="38" height="38" rx="9"/>
        <path
          class="solid glyph"
          transform="rotate({-facing.degrees})"
          d="M0 -12 Q8 -2 8 3 A8 8 0 0 1 -8 3 Q-8 -2 0 -12 Z"
        />
      }
      :filter => {
        <rect class="body" x="-59" y="-38" width="118" height="76" rx="30"/>
        <path class="sand" d="M-14 -33 H29 A25 25 0 0 1 54 -8 V8 A25 25 0 0 1 29 33 H-14 Z"/>
        <path class="grains" d="M-5 -27 V28 M6 -22 V28 M17 -27 V28 M28 -22 V28 M39 -18 V20"/>
      }
      :strainer => {
        <rect class="body" x="-19" y="-17" width="38" height="34" rx="5"/>
        <path class="mesh" d="M-8 -12 V13 M0 -12 V13 M8 -12 V13"/>
      }
      :heater => {
        <rect class="body" x="-39" y="-19" width="78" height="38" rx="7"/>
        <path class="coil" d="M-31 0 h7 l6 -10 l12 20 l12 -20 l12 20 l6 -10 h7"/>
      }
      :tee => <circle class="joint" r="7"/>
      :pool => {
        <rect class="basin" x="-79" y="-39" width="158" height="78" rx="9"/>
        <path class="lanes" d="M-68 -28 H68 M-68 -17 H68 M-68 17 H68 M-68 28 H68"/>
      }
      :drain => {
        <circle class="body" r="19"/>
        <path class="grate" d="M-10 -8 V8 M-3.5 -12 V12 M3.5 -12 V12 M10 -8 V8"/>
      }
    }
  </g>
}
