// Common crops, to start a planting from. The timings are illustrative, and vary with the climate.
import ./calendar { Day }
import ./planting { Days, Planting, Timing }
import ./species { Species }

// A hardy species can be sown outdoors before the last spring frost. A leafy one is grown for its
// leaves or roots, so it still gives a crop if it's picked before it blooms.
pub table Crop | latin: Str            | includes: Str                     | is_hardy: Bool | is_leafy: Bool {
  beet         | "Beta vulgaris"       | "beet, chard"                     | true           | true
  mustard      | "Brassica juncea"     | "mustard greens"                  | true           | true
  cabbage      | "Brassica oleracea"   | "broccoli, cabbage, kale"         | true           | true
  turnip       | "Brassica rapa"       | "mizuna, pak choi, raab, turnip"  | true           | true
  pepper       | "Capsicum annuum"     | "sweet and hot peppers"           | false          | false
  watermelon   | "Citrullus lanatus"   | "watermelon"                      | false          | false
  melon        | "Cucumis melo"        | "melon, Armenian cucumber"        | false          | false
  cucumber     | "Cucumis sativus"     | "cucumber"                        | false          | false
  hubbard      | "Cucurbita maxima"    | "hubbard, kuri, buttercup"        | false          | false
  butternut    | "Cucurbita moschata"  | "butternut, tromboncino"          | false          | false
  zucchini     | "Cucurbita pepo"      | "zucchini, acorn, pie pumpkin"    | false          | false
  sunflower    | "Helianthus annuus"   | "sunflower"                       | false          | false
  basil        | "Ocimum basilicum"    | "basil"                           | false          | true
  runner_bean  | "Phaseolus coccineus" | "runner bean"                     | false          | false
  radish       | "Raphanus sativus"    | "radish, daikon"                  | true           | true
  spinach      | "Spinacia oleracea"   | "spinach"                         | true           | true
  corn         | "Zea mays"            | "sweet corn, popcorn, flint corn" | false          | false
}

pub fn Crop.species(self) -> Species { Species.named(@latin) else panic("every crop has a name") }

pub fn crop_of(species: Species) -> Crop? { Crop.all.first_where(it => it.latin == species.name) }

pub table Packet | title: Str                 | crop: Crop   | to_flower: Days | in_flower: Days | to_ripen: Days {
  acorn          | "Table Queen acorn"        | :zucchini    | 55              | 25              | 45
  armenian       | "Armenian cucumber"        | :melon       | 42              | 32              | 42
  bell           | "California Wonder pepper" | :pepper      | 65              | 35              | 50
  broccoli       | "De Cicco broccoli"        | :cabbage     | 80              | 28              | 50
  butternut      | "Waltham butternut"        | :butternut   | 55              | 30              | 50
  cantaloupe     | "Hale's Best melon"        | :melon       | 45              | 30              | 40
  daikon         | "Miyashige daikon"         | :radish      | 70              | 28              | 45
  delicata       | "Delicata squash"          | :zucchini    | 55              | 25              | 48
  flint          | "Painted Mountain corn"    | :corn        | 55              | 14              | 45
  genovese       | "Genovese basil"           | :basil       | 60              | 35              | 28
  jalapeno       | "Early Jalapeño pepper"    | :pepper      | 60              | 35              | 45
  kuri           | "Red Kuri squash"          | :hubbard     | 50              | 28              | 48
  lemon          | "Lemon cucumber"           | :cucumber    | 45              | 28              | 40
  marketmore     | "Marketmore cucumber"      | :cucumber    | 42              | 28              | 42
  mizuna         | "Mizuna"                   | :turnip      | 50              | 25              | 35
  mustard        | "Red Giant mustard"        | :mustard     | 60              | 25              | 35
  pak_choi       | "Pak choi"                 | :turnip      | 55              | 25              | 35
  popcorn        | "Dakota Black popcorn"     | :corn        | 72              | 14              | 55
  pumpkin        | "Small Sugar pumpkin"      | :zucchini    | 55              | 28              | 50
  raab           | "Broccoli raab"            | :turnip      | 48              | 24              | 35
  radish         | "French Breakfast radish"  | :radish      | 55              | 28              | 45
  runner         | "Scarlet runner bean"      | :runner_bean | 50              | 45              | 40
  spinach        | "Bloomsdale spinach"       | :spinach     | 55              | 21              | 35
  sunflower      | "Mammoth sunflower"        | :sunflower   | 75              | 18              | 38
  sweet_corn     | "Golden Bantam corn"       | :corn        | 60              | 14              | 50
  thai           | "Thai basil"               | :basil       | 55              | 35              | 28
  tromboncino    | "Tromboncino squash"       | :butternut   | 52              | 32              | 50
  watermelon     | "Sugar Baby watermelon"    | :watermelon  | 48              | 25              | 38
  zucchini       | "Black Beauty zucchini"    | :zucchini    | 45              | 28              | 45
}

pub fn Packet.sown_on(self, sown: Day) -> Planting {
  timing = Timing { to_flower: @to_flower, in_flower: @in_flower, to_ripen: @to_ripen }
  Planting { name: @title, species: @crop.species(), timing, sown }
}

test "each crop is found again from its species" {
  for crop in Crop.all { expect crop_of(crop.species()) == crop }
}
