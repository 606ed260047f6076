// The buyer's terms: how each measure is averaged, and what each band asks of the averages.
import json { Json }
import ./average { Average }
import ./quality { ByMeasure, CellCount, Level, Measure, Percent, Quality }

// The number of collections counts the next tank, so 1 grades each tank by itself.
pub data Rule { average: Average, collections: CollectionCount }
pub type CollectionCount = Int where it >= 1

// A value that's exactly on a limit meets it. A measure without a limit doesn't matter to the band.
pub data Band {
  name: BandName,
  min_fat: Percent? = none,
  min_protein: Percent? = none,
  max_cells: CellCount? = none,
}

pub type BandName = Text where not it.is_blank(), "can't be blank"

pub data Terms { averaging: ByMeasure<Rule>, bands: Bands }

Terms is Json

// Bands in the wrong order would quietly give every tank the easiest one, so they're refused.
pub type Bands = List<Band>
  where not it.is_empty(), "must have at least one band",
    has_distinct_names(it), "must each have a different name",
    can_each_be_given(it), "must go from best to worst, with none that an earlier one covers"

fn has_distinct_names(bands: [Band]) -> Bool {
  Set.of(bands.map(band => band.name)).size == bands.size
}

fn can_each_be_given(bands: [Band]) -> Bool {
  for at, band in bands {
    if bands[..at].any(better => better.is_met_by(band.poorest_quality())) { return false }
  }

  true
}

fn Band.poorest_quality(self) -> Quality {
  Quality {
    fat: @min_fat else 0.01,
    protein: @min_protein else 0.01,
    cells: @max_cells else Measure.cells.highest,
  }
}

pub fn Band.limit(self, measure: Measure) -> Level? {
  match measure {
    :fat => (try @min_fat).units
    :protein => (try @min_protein).units
    :cells => @max_cells
  }
}

// This is how the buyer's contract would put it, and it shares no helper with the code.
pub spec fn meets(quality: Quality, band: Band) -> Bool {
  (if band.min_fat is some(least) { quality.fat >= least })
    and (if band.min_protein is some(least) { quality.protein >= least })
    and (if band.max_cells is some(most) { quality.cells <= most })
}

pub fn Band.allows(self, measure: Measure, level: Level) -> Bool {
  limit = @limit(measure) else return true
  not measure.is_worse(level, limit)
}

pub fn Band.is_met_by(self, quality: Quality) -> Bool {
  claim result == meets(quality, self)

  Measure.all.all(measure => @allows(measure, quality.level(measure)))
}

// Whether `band` is the position of the first band that's met, or none if no band is.
pub spec fn is_best_band(band: Size?, bands: [Band], quality: Quality) -> Bool {
  match band {
    some(at) => at < bands.size
      and meets(quality, bands[at])
      and every better in 0..at { not meets(quality, bands[better]) }
    none => every each in bands { not meets(quality, each) }
  }
}

pub fn best_band(bands: [Band], quality: Quality) -> Size? {
  claim is_best_band(result, bands, quality)

  bands.find_where(band => band.is_met_by(quality))
}
