// The drawing of a pet at home. Its pose shows what it's doing, the bowl how well fed it is, and
// the window whether it's dark where it lives.
import ../../share/activity { Kind }
import ../../share/hunger { appetite, Appetite }
import ../../share/isolation { isolated }
import ../../src/pets { Overview }
import ./creature { Creature }

pub view Room(pet: Overview) {
  <svg
    class="room"
    class.night={pet.is_dark}
    viewBox="0 0 520 300"
    preserveAspectRatio="xMidYMax meet"
    role="img"
    aria-label="{isolated(pet.profile.name)} the {pet.profile.species.name}, {isolated(pet.activity.name)}"
  >
    // These run past the viewBox, so that the room fills a frame of any shape.
    <rect class="wall" x="-500" y="-500" width="1520" height="800"/>
    <rect class="floor" x="-500" y="222" width="1520" height="80"/>
    <rect class="trim" x="-500" y="214" width="1520" height="9"/>
    <WindowView is_dark={pet.is_dark}/>
    <Jar treats={pet.treats}/>
    <ellipse class="rug" cx="260" cy="266" rx="132" ry="23"/>
    <Fern is_toppled={pet.activity.kind is :mischief}/>
    <Bowl level={appetite(pet.hunger)}/>
    <g transform="translate(160 76)">
      <Creature species={pet.profile.species} coat={pet.profile.coat} pose={pet.activity.kind}/>
    </g>
    <Prop kind={pet.activity.kind}/>
  </svg>
}

view WindowView(is_dark: Bool) {
  <rect class="sky" x="40" y="36" width="112" height="104" rx="6"/>
  if is_dark {
    <path class="sun" d="M128 48 A15 15 0 1 0 140 70 A13 13 0 0 1 128 48Z"/>
    <path class="stars" d="M58 54 h.1 M80 72 h.1 M64 112 h.1 M112 104 h.1 M136 122 h.1"/>
  } else {
    <circle class="sun" cx="125" cy="62" r="14"/>
    <path class="cloud" d="M54 124 a8 8 0 0 1 3 -15 a11 11 0 0 1 21 -1 a8 8 0 0 1 2 16Z"/>
  }
  <path class="frame" d="M40 36 H152 V140 H40Z M96 36 V140 M40 88 H152 M32 142 H160"/>
}

// The drawing has room for nine treats.
view Jar(treats: Int) {
  <rect class="glass" x="416" y="66" width="56" height="58" rx="12"/>
  for i in 0..min(treats, 9) {
    <circle class="treat" cx={429 + i % 3 * 15} cy={114 - i / 3 * 15} r="7"/>
  }
  <rect class="pot" x="421" y="58" width="46" height="11" rx="4"/>
  <rect class="floor" x="392" y="124" width="104" height="8" rx="3"/>
}

view Fern(is_toppled: Bool) {
  if is_toppled {
    <path class="soil" d="M44 262 Q64 240 92 262Z M104 270 q6 -8 12 0Z M30 270 q5 -7 10 0Z"/>
  }
  <g class="fern" class.toppled={is_toppled}>
    <path
      class="leaf"
      d="M78 224 Q40 212 44 178 Q72 190 78 224 Q60 186 80 160 Q96 188 78 224 Q86 190 114 182 Q114 214 78 224Z"
    />
    <path class="pot" d="M58 220 H98 V229 H95 L91 254 H65 L61 229 H58Z"/>
  </g>
}

table morsels(level: Appetite) -> Int {
  :full     => 5
  :peckish  => 3
  :hungry   => 1
  :ravenous => 0
}

view Bowl(level: Appetite) {
  for i in 0..morsels(level) {
    <circle class="morsel" cx={426 + i * 10} cy={250 - i % 2 * 4} r="7"/>
  }
  <path class="bowl" d="M416 250 H476 L484 272 Q446 280 408 272Z"/>
}

view Prop(kind: Kind) {
  match kind {
    :rest => <path
      class="snore"
      d="M306 160 h10 l-10 11 h10 M324 132 h14 l-14 15 h14 M312 96 h18 l-18 19 h18"
    />
    :play => <g class="ball">
      <circle cx="164" cy="254" r="18"/>
      <path d="M149 244 Q164 256 180 246 M148 260 Q164 270 179 263"/>
    </g>
    :mischief => <g class="slipper" transform="rotate(-12 250 262)">
      <rect x="214" y="262" width="78" height="12" rx="6"/>
      <path d="M214 266 Q212 242 254 244 L258 266Z"/>
      <path class="cloud" d="M306 284 l8 -6 l4 8Z M186 256 l9 -4 l0 9Z M334 296 l9 -3 l-2 8Z"/>
    </g>
    :scrounging => <g class="thought">
      <circle cx="302" cy="98" r="5"/>
      <ellipse cx="324" cy="60" rx="36" ry="26"/>
      <path d="M302 60 Q318 42 336 57 L346 49 V71 L336 63 Q318 78 302 60Z"/>
    </g>
  }
}
