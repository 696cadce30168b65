// The drawing of a pet. creature.css colors it by its coat, and moves it by its pose.
import ../../share/activity { Kind }
import ../../share/profile { Coat, Species }

pub view Portrait(species: Species, coat: Coat) {
  <svg class="portrait" viewBox="0 -10 200 210" aria-hidden="true">
    <Creature species={species} coat={coat}/>
  </svg>
}

// This fills 200 by 200 units of its caller's <svg>. With no pose, it just sits.
pub view Creature(species: Species, coat: Coat, pose: Kind? = none) {
  <g class="creature coat-{coat.name}" data-species={species.name} data-pose={pose?.name}>
    <ellipse class="shadow" cx="100" cy="190" rx="62" ry="7"/>
    <g class="figure">
      <g class="trunk">
        <g class="tail"><Tail species={species}/></g>
        if species is :dragon {
          <path class="shade" d="M62 140 Q20 92 14 146 Q26 138 30 156 Q42 148 56 164Z"/>
          <path class="shade" d="M138 140 Q180 92 186 146 Q174 138 170 156 Q158 148 144 164Z"/>
        }
        <path
          class="fur"
          d="M100 104 C140 104 152 150 148 170 Q144 190 100 190 Q56 190 52 170 C48 150 60 104 100 104Z"
        />
        <ellipse class="pale" cx="100" cy="160" rx="25" ry="27"/>
      </g>
      <g class="head">
        <Ears species={species}/>
        <ellipse class="fur" cx="100" cy="86" rx="52" ry="44"/>
        <Face species={species}/>
        <Eyes pose={pose}/>
      </g>
      <ellipse class="pale paw" cx="76" cy="184" rx="15" ry="9"/>
      <ellipse class="pale paw" cx="124" cy="184" rx="15" ry="9"/>
    </g>
  </g>
}

view Tail(species: Species) {
  match species {
    :cat => <path class="limb" d="M140 174 Q178 176 174 144 Q170 122 184 116"/>
    :dog => <path class="limb" d="M140 170 Q168 164 170 138"/>
    :rabbit => <circle class="pale" cx="154" cy="170" r="15"/>
    :dragon => <path
      class="shade"
      d="M138 162 Q160 180 178 164 L172 158 L194 152 L190 176 L184 171 Q164 196 132 186Z"
    />
  }
}

view Ears(species: Species) {
  <Ear species={species}/>
  <g transform="translate(200 0) scale(-1 1)"><Ear species={species}/></g>
}

view Ear(species: Species) {
  match species {
    :cat => {
      <path class="fur" d="M52 72 Q46 36 54 26 Q76 30 90 48Z"/>
      <path class="pink" d="M58 60 Q56 44 59 37 Q70 40 78 50Z"/>
    }
    :dog => <path class="shade" d="M78 46 Q40 34 30 78 Q24 112 42 114 Q62 110 78 46Z"/>
    :rabbit => {
      <ellipse class="fur" cx="76" cy="26" rx="14" ry="34" transform="rotate(-9 76 50)"/>
      <ellipse class="pink" cx="76" cy="28" rx="6" ry="24" transform="rotate(-9 76 50)"/>
    }
    :dragon => {
      <path class="horn" d="M68 56 Q58 36 66 20 Q74 38 88 46Z"/>
      <path class="shade" d="M56 68 L32 60 L40 76 L30 86 L54 92Z"/>
    }
  }
}

view Face(species: Species) {
  <ellipse class="pale" cx="100" cy="105" rx="22" ry="16"/>
  <ellipse class="pink cheek" cx="66" cy="102" rx="9" ry="6"/>
  <ellipse class="pink cheek" cx="134" cy="102" rx="9" ry="6"/>
  match species {
    :cat => {
      <path class="stripes" d="M100 46 V58 M88 48 L90 57 M112 48 L110 57"/>
      <path class="line thin" d="M62 98 L38 94 M62 105 L40 109 M138 98 L162 94 M138 105 L160 109"/>
    }
    :dog => {
      <ellipse class="shade" cx="122" cy="82" rx="16" ry="18"/>
      <path class="pink" d="M94 108 H106 V115 A6 6 0 0 1 94 115Z"/>
    }
    :rabbit => <rect class="glint" x="95" y="107" width="10" height="10" rx="2"/>
    :dragon => <path class="shade" d="M90 46 L100 30 L110 46 L100 58Z"/>
  }
  <path class="ink" d="M94 96 Q100 93 106 96 Q104 103 100 103 Q96 103 94 96Z"/>
  <path class="line" d="M89 107 Q95 113 100 104 Q105 113 111 107"/>
}

view Eyes(pose: Kind?) {
  match pose {
    some(:rest) => <path class="line" d="M70 85 Q78 93 86 85 M114 85 Q122 93 130 85"/>
    some(:play) => <path class="line" d="M70 88 Q78 76 86 88 M114 88 Q122 76 130 88"/>
    some(:mischief) => {
      <OpenEyes radius={6}/>
      <path class="line" d="M68 72 L88 80 M132 72 L112 80"/>
    }
    some(:scrounging) => {
      <OpenEyes radius={9}/>
      <path class="line" d="M67 72 Q77 71 84 65 M133 72 Q123 71 116 65"/>
    }
    none => <OpenEyes radius={7}/>
  }
}

view OpenEyes(radius: Int) {
  for x in [78, 122] {
    <circle class="ink" cx={x} cy="85" r={radius}/>
    <circle class="glint" cx={x + 2} cy="82" r={radius / 3}/>
  }
}
