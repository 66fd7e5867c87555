// A child, drawn in centimeters, with the point between their feet at the origin.
import ../rules/looks { Hair, Look }

// A shirt or a coat is drawn 100 long from the neck, and stretched by `across` and `down`.
pub data Build { height: F64, head_radius: F64, neck_y: F64, across: F64, down: F64 }

// The smaller a child is, the more of them is head.
pub fn Build.new(height: F64) -> Build {
  head_radius = 0.06 * height + 4.6
  body = height - 1.92 * head_radius
  Build { height, head_radius, neck_y: -body, across: 0.0023 * height + 0.19, down: body * 0.0058 }
}

pub view Body(look: Look, build: Build) {
  <g transform="translate(0 {build.neck_y}) scale({build.across} {build.down})">
    <path d="M-22 70h44l-2 94h-16l-4-72-4 72h-16z" fill="#46506a"/>
    <path d="M-3 158v14.4h-25q-2-9 7-10v-4.4zM3 158v14.4h25q2-9-7-10v-4.4z" fill="#4a3428"/>
    <path d="M-27 20l-11 62M27 20l11 62" class="arms" stroke={look.skin.paint}/>
    <path
      d="M-9 1q-18 2-22 12l-4 20 12 2v43h46v-43l12-2-4-20q-4-10-22-12z"
      fill={look.color.paint}
    />
    <path d="M-31 18h62M-23 32h46M-23 46h46M-23 60h46" class="stripes"/>
  </g>
}

// It's apart from the body so that a coat can go between them. The hair's top is at their height.
pub view Head(look: Look, build: Build) {
  <g transform="translate(0 {build.head_radius - build.height}) scale({build.head_radius / 11.0})">
    <Face look={look}/>
  </g>
}

// A face on its own, for a list.
pub view Portrait(look: Look) {
  <svg class="portrait" viewBox="-17 -15 34 34" aria-hidden="true">
    <circle cy="2" r="17" fill={look.color.paint} opacity="0.25"/>
    <path d="M-10.5 15.4q2-6 10.5-6t10.5 6a17 17 0 0 1-21 0z" fill={look.color.paint}/>
    <Face look={look}/>
  </svg>
}

view Face(look: Look) {
  <g>
    <path d={hair_behind(look.hair)} fill={look.hair_color.paint}/>
    <ellipse cy="2" rx="10.8" ry="2.2" fill={look.skin.paint}/>
    <ellipse cy="0.8" rx="9.4" ry="10" fill={look.skin.paint}/>
    <path d={fringe(look.hair)} fill={look.hair_color.paint}/>
    <path d="M-3.6 1.4v0.8M3.6 1.4v0.8" class="eyes"/>
    <path d="M-6 5h0M6 5h0" class="cheeks"/>
    <path d="M-2.4 6q2.4 2.2 4.8 0" class="smile"/>
  </g>
}

table hair_behind(hair: Hair) -> Str {
  :short   => "M-10 1a10 12 0 0 1 20 0z"
  :curls   => "M-10 2a3.5 3.5 0 0 1-1-6a4 4 0 0 1 5-5.5a4 4 0 0 1 6-0.5a4 4 0 0 1 6 0.5a4 4 0 0 1 5 5.5a3.5 3.5 0 0 1-1 6z"
  :bob     => "M-11.5 1a11.5 12 0 0 1 23 0l0.5 8q-12 3-24 0z"
  :braids  => "M-10.5 1a10.5 12 0 0 1 21 0q2 4 0.5 7q2 3 0 6q1.5 3-1.5 6q-3-3-1.5-6q-2-3-0.5-7h-15q1.5 4-0.5 7q1.5 3-1.5 6q-3-3-1.5-6q-2-3 0-6q-1.5-3 0.5-7z"
  :bunches => "M-10 1a10 12 0 0 1 20 0zM-8-6a4 4 0 1 0-2 4zM8-6a4 4 0 1 1 2 4z"
}

table fringe(hair: Hair) -> Str {
  :short              => "M-9.7 0a9.7 10.5 0 0 1 19.4 0l-2.5-4.5q-7 2-13-1z"
  :curls              => "M-9.7 0a9.7 10 0 0 1 19.4 0a3 3 0 0 1-3-3.5a3 3 0 0 1-4.5-1a3 3 0 0 1-4.4 0a3 3 0 0 1-4.5 1a3 3 0 0 1-3 3.5z"
  :bob                => "M-11 6v-6a11 10.5 0 0 1 22 0v6h-2l-1-8.5q-8-1-16 0l-1 8.5z"
  :braids or :bunches => "M-9.8 1a9.8 11 0 0 1 19.6 0q-7-2-9.8-7q-2.8 5-9.8 7z"
}
