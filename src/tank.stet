// Decides which milkings go into the tank, and accounts for every litre.
import ./milk { Cow, Litres, Milking }

pub type Tank {
  pub readonly milkings: List<Milking>,  // Only those that went into the tank.
  pub readonly litres: Litres,
  pub readonly diverted: Litres,  // All that was kept out, whether it was marked or not.
  pub readonly withheld: Litres,  // The part of `diverted` that was marked for withholding.
}
  // No code can make a tank that holds marked milk.
  claim every milking in @milkings { not milking.withhold }
  claim @litres == @milkings.sum(milking => milking.litres)

// Sends every milking to the tank, unless it's marked or comes from one of `diverted_cows`.
pub fn Tank.fill(milkings: [Milking], diverted_cows: [Cow]) -> Tank {
  claim result.litres + result.diverted == milkings.sum(milking => milking.litres)
  claim result.milkings
    == milkings.filter(milking => not milking.withhold and not diverted_cows.has(milking.cow))
  claim result.withheld
    == milkings.filter(milking => milking.withhold).sum(milking => milking.litres)
  claim 0 <= result.withheld <= result.diverted

  var kept = List<Milking>(), litres = Litres(0), diverted = Litres(0), withheld = Litres(0)
  for milking in milkings {
    if milking.withhold {
      withheld += milking.litres
      diverted += milking.litres
    } else if diverted_cows.has(milking.cow) {
      diverted += milking.litres
    } else {
      litres += milking.litres
      kept.push(milking)
    }
  }

  Tank { milkings: kept, litres, diverted, withheld }
}

// Adds the milk of `later` to this tank's.
pub fn Tank.join(take self, later: Tank) -> Tank {
  claim result.milkings == (old self).milkings + later.milkings

  var milkings = take @milkings
  milkings.extend(later.milkings)
  Tank {
    milkings,
    litres: @litres + later.litres,
    diverted: @diverted + later.diverted,
    withheld: @withheld + later.withheld,
  }
}

// Where some milk goes. The fields mean what a tank's do.
pub data Volumes { litres: Litres, diverted: Litres, withheld: Litres }

pub fn Tank.volumes(self) -> Volumes {
  Volumes { litres: @litres, diverted: @diverted, withheld: @withheld }
}
