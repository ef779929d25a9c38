// The CIE's standard data: the 1931 two-degree observer, and the D65 daylight illuminant.
import ./spectrum { Wavelength, shortest_wavelength }

// Tristimulus values.
pub data Xyz { x: F64, y: F64, z: F64 }

pub Xyz is vector

const nanometres_per_row = 5

// What the eye makes of the part of daylight that has this wavelength. The scale is arbitrary.
pub fn daylight_stimulus(wavelength: Wavelength) -> Xyz {
  offset = wavelength - shortest_wavelength
  (start, start_match, start_power) = row(offset / nanometres_per_row)
  (_, end_match, end_power) = row(offset.ceil_div(nanometres_per_row))

  share = F64(wavelength - start) / F64(nanometres_per_row)
  colour_match = start_match + (end_match - start_match) * share
  colour_match * (start_power + (end_power - start_power) * share)
}

fn row(position: Int) -> (Wavelength, Xyz, F64) {
  require 0 <= position < rows.size

  (wavelength, x, y, z, power) = rows[position]
  (wavelength, Xyz { x, y, z }, power)
}

// The wavelength, the three colour-matching curves, and daylight's relative power.
const rows: List<(Wavelength, F64, F64, F64, F64)> = [
  (380, 0.001368, 0.000039, 0.006450, 49.9755),
  (385, 0.002236, 0.000064, 0.010550, 52.3118),
  (390, 0.004243, 0.000120, 0.020050, 54.6482),
  (395, 0.007650, 0.000217, 0.036210, 68.7015),
  (400, 0.014310, 0.000396, 0.067850, 82.7549),
  (405, 0.023190, 0.000640, 0.110200, 87.1205),
  (410, 0.043510, 0.001210, 0.207400, 91.4860),
  (415, 0.077630, 0.002180, 0.371300, 92.4589),
  (420, 0.134380, 0.004000, 0.645600, 93.4318),
  (425, 0.214770, 0.007300, 1.039050, 90.0571),
  (430, 0.283900, 0.011600, 1.385600, 86.6823),
  (435, 0.328500, 0.016840, 1.622960, 95.7737),
  (440, 0.348280, 0.023000, 1.747060, 104.8650),
  (445, 0.348060, 0.029800, 1.782600, 110.9365),
  (450, 0.336200, 0.038000, 1.772110, 117.0080),
  (455, 0.318700, 0.048000, 1.744100, 117.4100),
  (460, 0.290800, 0.060000, 1.669200, 117.8120),
  (465, 0.251100, 0.073900, 1.528100, 116.3365),
  (470, 0.195360, 0.090980, 1.287640, 114.8610),
  (475, 0.142100, 0.112600, 1.041900, 115.3920),
  (480, 0.095640, 0.139020, 0.812950, 115.9230),
  (485, 0.057950, 0.169300, 0.616200, 112.3670),
  (490, 0.032010, 0.208020, 0.465180, 108.8110),
  (495, 0.014700, 0.258600, 0.353300, 109.0825),
  (500, 0.004900, 0.323000, 0.272000, 109.3540),
  (505, 0.002400, 0.407300, 0.212300, 108.5780),
  (510, 0.009300, 0.503000, 0.158200, 107.8020),
  (515, 0.029100, 0.608200, 0.111700, 106.2960),
  (520, 0.063270, 0.710000, 0.078250, 104.7900),
  (525, 0.109600, 0.793200, 0.057250, 106.2395),
  (530, 0.165500, 0.862000, 0.042160, 107.6890),
  (535, 0.225750, 0.914850, 0.029840, 106.0470),
  (540, 0.290400, 0.954000, 0.020300, 104.4050),
  (545, 0.359700, 0.980300, 0.013400, 104.2255),
  (550, 0.433450, 0.994950, 0.008750, 104.0460),
  (555, 0.512050, 1.000000, 0.005750, 102.0230),
  (560, 0.594500, 0.995000, 0.003900, 100.0000),
  (565, 0.678400, 0.978600, 0.002750, 98.1671),
  (570, 0.762100, 0.952000, 0.002100, 96.3342),
  (575, 0.842500, 0.915400, 0.001800, 96.0611),
  (580, 0.916300, 0.870000, 0.001650, 95.7880),
  (585, 0.978600, 0.816300, 0.001400, 92.2368),
  (590, 1.026300, 0.757000, 0.001100, 88.6856),
  (595, 1.056700, 0.694900, 0.001000, 89.3459),
  (600, 1.062200, 0.631000, 0.000800, 90.0062),
  (605, 1.045600, 0.566800, 0.000600, 89.8026),
  (610, 1.002600, 0.503000, 0.000340, 89.5991),
  (615, 0.938400, 0.441200, 0.000240, 88.6489),
  (620, 0.854450, 0.381000, 0.000190, 87.6987),
  (625, 0.751400, 0.321000, 0.000100, 85.4937),
  (630, 0.642400, 0.265000, 0.000050, 83.2886),
  (635, 0.541900, 0.217000, 0.000030, 83.4939),
  (640, 0.447900, 0.175000, 0.000020, 83.6992),
  (645, 0.360800, 0.138200, 0.000010, 81.8630),
  (650, 0.283500, 0.107000, 0.000000, 80.0268),
  (655, 0.218700, 0.081600, 0.000000, 80.1207),
  (660, 0.164900, 0.061000, 0.000000, 80.2146),
  (665, 0.121200, 0.044580, 0.000000, 81.2462),
  (670, 0.087400, 0.032000, 0.000000, 82.2778),
  (675, 0.063600, 0.023200, 0.000000, 80.2810),
  (680, 0.046770, 0.017000, 0.000000, 78.2842),
  (685, 0.032900, 0.011920, 0.000000, 74.0027),
  (690, 0.022700, 0.008210, 0.000000, 69.7213),
  (695, 0.015840, 0.005723, 0.000000, 70.6652),
  (700, 0.011359, 0.004102, 0.000000, 71.6091),
  (705, 0.008111, 0.002929, 0.000000, 72.9791),
  (710, 0.005790, 0.002091, 0.000000, 74.3490),
  (715, 0.004109, 0.001484, 0.000000, 67.9765),
  (720, 0.002899, 0.001047, 0.000000, 61.6040),
  (725, 0.002049, 0.000740, 0.000000, 65.7448),
  (730, 0.001440, 0.000520, 0.000000, 69.8856),
  (735, 0.001000, 0.000361, 0.000000, 72.4863),
  (740, 0.000690, 0.000249, 0.000000, 75.0870),
  (745, 0.000476, 0.000172, 0.000000, 69.3398),
  (750, 0.000332, 0.000120, 0.000000, 63.5927),
  (755, 0.000235, 0.000085, 0.000000, 55.0054),
  (760, 0.000166, 0.000060, 0.000000, 46.4182),
  (765, 0.000117, 0.000042, 0.000000, 56.6118),
  (770, 0.000083, 0.000030, 0.000000, 66.8054),
  (775, 0.000059, 0.000021, 0.000000, 65.0941),
  (780, 0.000042, 0.000015, 0.000000, 63.3828),
]
