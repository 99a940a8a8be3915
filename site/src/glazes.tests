const stiff: List<Glaze> = [:tenmoku, :cobalt, :lagoon, :garnet]
const dry: List<Glaze> = [:oatmeal, :ash, :frost]

test "every recipe has a hundred parts" {
  for glaze in Glaze.all { expect mixture.bulk(glaze.batch()) == 100 }
}

test "a stiff glaze and a dry one melt far lower together than either does alone" {
  for under in stiff {
    for over in dry {
      expect under.melting_point_with(over) + 100 < min(under.melting_point(), over.melting_point())
    }
  }
}

test "a second coat of the same glaze doesn't change its melting point" {
  for glaze in Glaze.all {
    expect glaze.melting_point_with(glaze) == glaze.melting_point()
  }
}

// The balance is 14 / 77, or 181 thousandths, which is 169 short. That adds 126°, and the clay 60°.
expect Glaze.tenmoku.melting_point() == 1146
