// Films of real materials, for the tests to generate. The model divides by zero at exactly a
// critical angle, which these indexes and angles never meet.
import ./film { Film }
import ./optics { Media }
import ./quantities { Index, Nanometres, Thickness }

pub type IndexHundredths = Int where 100 <= it <= 400
pub type ViewerHundredths = Int where 100 <= it < 200
pub type TenthsOfDegree = Int where 0 <= it < 900

pub data RealFilm {
  above: ViewerHundredths,
  index: IndexHundredths,
  below: IndexHundredths,
  angle: TenthsOfDegree,
}

pub fn RealFilm.film(self) -> Film {
  Film {
    index: index_of(@index),
    media: Media { above: index_of(@above), below: index_of(@below), angle: F64(@angle) / 10 },
  }
}

pub fn index_of(hundredths: IndexHundredths) -> Index { F64(hundredths) / 100 }

pub fn whole(nanometres: Size) -> Thickness { Nanometres.units(nanometres * 1000) }
