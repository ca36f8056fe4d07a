// A portrait of each species and of the rival, drawn round the origin, within about 34 units of it.
import ./goods { Species }

data Eye { x: Int, y: Int, radius: Int }

// The body is filled, the limbs are strokes behind it, and the marks are dark strokes over it.
data Anatomy { body: Text, limbs: Text, marks: Text, eyes: List<Eye> }

fn eye(x: Int, y: Int, radius: Int) -> Eye { Eye { x, y, radius } }

fn anatomy_of(species: Species) -> Anatomy {
  match species {
    :ooloo => Anatomy {
      body: "M-28 24q-4-26 8-26q7 0 9 10a19 19 0 1 1 36 6q6 4 7 10z",
      limbs: "M-23 0l-3-14M-17 0l3-18",
      marks: "M-11 8q3 12 18 11q15-2 14-16q-2-12-14-11q-10 2-9 11q2 7 9 6q5-2 3-7M-25 10q4 4 8 0",
      eyes: [eye(-26, -16, 5), eye(-14, -21, 5)],
    }
    :krag => Anatomy {
      body: "M-21 24l-4-24l7-14l1-14l8 9l8-15l7 14l10-8l1 15l8 13l-4 24z",
      limbs: "M-23 4l-8 8v8M23 4l8 8v8M-11 22v8M11 22v8",
      marks: "M-16-11l11 4M16-11l-11 4M-11 12l5 4l6-4l6 4l5-4",
      eyes: [eye(-9, -1, 4), eye(9, -1, 4)],
    }
    :isk => Anatomy {
      body: "M0-34l19 26l-8 28h-22l-8-28z",
      limbs: "M-16-2l-13-10m6 5l-9 3M16-2l13-10m-6 5l9 3M-7 18l-7 13M7 18l7 13M0 18v13",
      marks: "M0-27v9M-4 11h8",
      eyes: [eye(-7, -4, 5), eye(7, -4, 5)],
    }
    :tokk => Anatomy {
      body: "M-17-20h34q5 0 5 5v30q0 5-5 5h-34q-5 0-5-5v-30q0-5 5-5z",
      limbs: "M0-20v-10m-6 0h12M-22 2h-8v-10M22 2h8v10M-10 20v9h-6M10 20v9h6",
      marks: "M-12 11h24M-6 8v6M0 8v6M6 8v6",
      eyes: [eye(-8, -6, 8), eye(11, -5, 4)],
    }
    :murl => Anatomy {
      body: "M-31-3q2-27 31-27t31 27q-8 3-17 3q5 18 0 26h-28q-5-8 0-26q-9 0-17-3z",
      limbs: "M-8 24q-2 7-10 7M8 24q2 7 10 7M-25-2v9M25-2v12",
      marks: "M-14 0h28M-18-12l2-2M-3-21h3M13-15l2 2M0-10h1M-3 19q3 2 6 0",
      eyes: [eye(-7, 10, 4), eye(7, 10, 4)],
    }
    :vee => Anatomy {
      body: "M-20 6a20 20 0 1 1 40 0a20 17 0 1 1-40 0z",
      limbs: "M0-12v-14M-12-8l-7-12M12-8l7-12M-18 4l-10-5M18 4l10-5M-7 20l-3 10M7 20l3 10",
      marks: "M-4 18h8",
      eyes: [
        eye(0, 3, 11), eye(0, -28, 5), eye(-19, -21, 5), eye(19, -21, 5), eye(-29, -2, 4),
        eye(29, -2, 4),
      ],
    }
    :zizz => Anatomy {
      body: "M0-18q20 0 18 16q-2 8-8 10q2 14-10 25q-12-11-10-25q-6-2-8-10q-2-16 18-16z",
      limbs: "M-6-17l-6-6l4-3l-7-6M6-17l6-6l-4-3l7-6M-10 10q-24-10-21 4q6 8 21-2M10 10q24-10 21 4q-6 8-21-2",
      marks: "M-8 13h16M-6 21h12",
      eyes: [eye(-9, -5, 7), eye(9, -5, 7)],
    }
    :plim => Anatomy {
      body: "M0-33q26 18 25 36q0 8-25 8t-25-8q-1-18 25-36z",
      limbs: "M-17 8q-7 8-1 13t-3 9M-6 10q-4 7 0 12t0 11M6 10q4 7 0 12t0 11M17 8q7 8 1 13t3 9",
      marks: "M-4 6q4-4 8 0M-14-13l7-4M14-13l-7-4",
      eyes: [eye(-9, -6, 5), eye(9, -6, 5)],
    }
    :dromm => Anatomy {
      body: "M-27 26q-7-18 8-24q-7-22 10-23q-2-11 9-11t9 11q17 1 10 23q15 6 8 24z",
      limbs: "M-29-16q-4 6-1 12M29-16q4 6 1 12",
      marks: "M-19 2q19 6 38 0M-9-21h18M-5 15a5 4 0 1 0 10 0a5 4 0 1 0-10 0",
      eyes: [eye(-11, -8, 4), eye(0, -10, 4), eye(11, -8, 4)],
    }
    :nib => Anatomy {
      body: "M0-14q-4-2-6-4q-6-18-17-13q-4 10 7 22q-14 34 16 34t16-34q11-12 7-22q-11-5-17 13q-2 2-6 4z",
      limbs: "M-8 24l-3 6h-7M8 24l3 6h7M-20 10l-8-4M20 10l8-4",
      marks: "M-7 13q7 6 14 0M-17-24l4 9M17-24l-4 9",
      eyes: [eye(0, 0, 8)],
    }
    :quill => Anatomy {
      body: "M-12-21q20-8 22 6l21 6l-21 6q12 25-10 25q-22 0-30-18q10 3 17-2q-7-14 1-23z",
      limbs: "M-4-21l-1-12M-9-20l-9-10M-12-16l-13-4M-6 20v11h5M5 20v11h5",
      marks: "M10-9h12M-14 10q10 8 18-2",
      eyes: [eye(-1, -11, 6)],
    }
    :hask => Anatomy {
      body: "M0-22q22 0 21 21q0 9-9 13v15h-24v-15q-9-4-9-13q-1-21 21-21z",
      limbs: "M-16-13q-17-2-13-17M16-13q17-2 13-17M-12 18q-12 2-13 10M12 18q12 2 13 10",
      marks: "M-6 19v7M0 19v7M6 19v7M-2 11l2-4l2 4",
      eyes: [eye(-9, -3, 6), eye(9, -3, 6)],
    }
  }
}

pub view Creature(species: Species) {
  live anatomy = anatomy_of(species)

  <g class="creature good-{species.makes.name}">
    <path class="limbs" d={@anatomy.limbs}/>
    <path class="body" d={@anatomy.body}/>
    <path class="marks" d={@anatomy.marks}/>
    for index, it in @anatomy.eyes key index {
      <g class="eye" style.animation-delay="{Int(species) * 5 % 12 * 600}ms">
        <circle class="white" cx={it.x} cy={it.y} r={it.radius}/>
        <circle class="pupil" cx={it.x} cy={it.y} r={F64(it.radius) * 0.5}/>
      </g>
    }
  </g>
}

// A portrait in a line of text. The words beside it have to name the species.
pub view Portrait(species: Species) {
  <svg class="portrait" viewBox="-37 -37 74 74" aria-hidden="true">
    <Creature species={species}/>
  </svg>
}

// The rival has seven arms too, but it's the color of ink, and wears a top hat and a monocle.
pub view RivalCreature() {
  <g class="creature rival-creature">
    <path
      class="limbs"
      d="M-14 6q-14 6-17-7M-12 10q-8 12-19 8M-7 12q-2 16-14 17M0 12q-4 10 1 20M7 12q2 16 14 17M12 10q8 12 19 8M14 6q14 6 17-7"
    />
    <path class="body" d="M-14-16h28q8 18 0 28q-14 5-28 0q-8-10 0-28z"/>
    <path class="body" d="M-11-18l-2-15h26l-2 15z"/>
    <path class="band" d="M-11-22h22"/>
    <path class="limbs" d="M-20-17h40"/>
    for x in [-7, 7] {
      <circle class="white" cx={x} cy="-4" r="4.5"/>
      <circle class="pupil" cx={x - 1} cy="-4" r="2.2"/>
    }
    <circle class="monocle" cx="7" cy="-4" r="6.5"/>
    <path class="smirk" d="M-6 7q6 3 11-1M-12-11l8 2"/>
  </g>
}

pub view RivalPortrait() {
  <svg class="portrait" viewBox="-37 -37 74 74" aria-hidden="true"><RivalCreature/></svg>
}
