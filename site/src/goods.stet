// The twelve goods, and the twelve species that make them.

pub table Good | one: Str        | many: Str {
  shell        | "shell"         | "shells"
  ember        | "ember"         | "embers"
  frost        | "frost flake"   | "frost flakes"
  cog          | "cog"           | "cogs"
  spore        | "spore"         | "spores"
  eye          | "glass eye"     | "glass eyes"
  spark        | "spark"         | "sparks"
  tear         | "comet tear"    | "comet tears"
  stone        | "humming stone" | "humming stones"
  egg          | "moon egg"      | "moon eggs"
  feather      | "feather"       | "feathers"
  bone         | "old bone"      | "old bones"
}

pub fn Good.counted(self, count: Int) -> Text { count.with_noun(@one, @many) }

// The species are in the order of their berths round the station's ring. A species remembers the
// last `memory_span` swaps that it saw.
pub table Species | title: Str | makes: Good | memory_span: Size {
  ooloo           | "Ooloo"    | :shell      | 28
  krag            | "Krag"     | :ember      | 32
  isk             | "Isk"      | :frost      | 36
  tokk            | "Tokk"     | :cog        | 40
  murl            | "Murl"     | :spore      | 32
  vee             | "Vee"      | :eye        | 36
  zizz            | "Zizz"     | :spark      | 20
  plim            | "Plim"     | :tear       | 24
  dromm           | "Dromm"    | :stone      | 40
  nib             | "Nib"      | :egg        | 24
  quill           | "Quill"    | :feather    | 28
  hask            | "Hask"     | :bone       | 32
}

// Returns this species and those in the berths on either side of it.
pub fn Species.with_neighbors(self) -> List<Species> {
  [Species.all[(Int(self) + 11) % 12], self, Species.all[(Int(self) + 1) % 12]]
}

pub fn Good.maker(self) -> Species {
  claim result.makes == self

  Species.all[Int(self)]
}

// Each good has exactly one maker.
claim every good: Good { Species.all.count(species => species.makes == good) == 1 }

expect Species.ooloo.with_neighbors() == [:hask, :ooloo, :krag]
expect Species.hask.with_neighbors() == [:quill, :hask, :ooloo]
expect Good.stone.counted(1) == "1 humming stone" and Good.stone.counted(3) == "3 humming stones"
