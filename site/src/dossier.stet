// What's known about the species or the good that the player has picked.
import icons { Icon }
import ./alien { Alien }
import ./creatures { Portrait }
import ./goods { Good, Species }
import ./hindsight
import ./news
import ./picked
import ./tokens { Named, Token }
import ./wealth { Poll }

table rumor_about(species: Species) -> Str {
  :ooloo => "Moves house three times a night."
  :krag  => "Isn't angry. That's just the crust."
  :isk   => "Takes a warm welcome as a threat."
  :tokk  => "Was wound up once, long ago."
  :murl  => "Is distantly related to the carpet."
  :vee   => "Has seen it all, and sells the spares."
  :zizz  => "Has already forgotten your name."
  :plim  => "Weeps for a living, and loves the work."
  :dromm => "Is halfway through saying hello."
  :nib   => "Won't say what hatches from them."
  :quill => "Molts on demand."
  :hask  => "Swears that they're all its own."
}

pub view Dossier() {
  subject = picked.subject else return

  <div class="dossier">
    <button class="icon ghost small close" aria-label="Show all deals" on.click={picked.clear()}>
      <Icon name={icons.x}/>
    </button>
    match subject {
      :species(species) => <AboutAlien alien={hindsight.port.alien(species)}/>
      :good(good) => <AboutGood good={good}/>
    }
  </div>
}

view AboutAlien(alien: Alien) {
  live best_known = Good.all.sorted_by(good => -Int(alien.memory.belief(good)))

  <header>
    <Portrait species={alien.species}/>
    <div><h2>{alien.species.title}</h2><small>{rumor_about(alien.species)}</small></div>
  </header>
  <p>
    "Makes {alien.species.makes.many}. "
    if alien.needs(alien.need) {
      "Needs {alien.need.many}."
    } else if hindsight.has_night_ahead {
      "Has tonight's {alien.need.one}."
    } else {
      "Has its {alien.need.one}."
    }
  </p>
  <div class="hold">
    "Holds"
    for good in alien.hold.kinds() {
      words = good.counted(alien.hold.count(good))
      <span role="img" aria-label={words} data-tip="{words}">
        <Token good={good}/>"{alien.hold.count(good)}"
      </span>
    }
  </div>
  <small>"In the last {min(alien.memory.span, alien.memory.seen.size)} swaps that it saw:"</small>
  for good in @best_known[..3] {
    <div class="belief good-{good.name}">
      <Named good={good}/>
      <span class="bar">
        <i style.width="{100 * alien.memory.belief(good) / alien.memory.span}%"></i>
      </span>
      " {alien.memory.belief(good)}"
    </div>
  }
}

view AboutGood(good: Good) {
  live poll = Poll(hindsight.port)
  live users =
    hindsight.port.aliens.filter(alien => alien.need == good).map(alien => alien.species.title)

  <header><Token good={good}/><h2>{news.capitalized(good.many)}</h2></header>
  <p>
    "Made by {good.maker().title}, and needed by {@users.join(" and ")}. "
    "Trusted by {@poll.believers(good)} species, so worth {@poll.worth(good)} each."
  </p>
}
