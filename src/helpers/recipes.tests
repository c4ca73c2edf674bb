// The recipes that the owner's cases start from. README.md has them too.

const example_bytes: [u8] = embed "../../examples/pale-ale.recipe"
pub const example: Text = example_bytes.utf8_lossy()

pub const kettle = """
  Efficiency: 72 % locked
  Batch: 20.0 L
  Pale: 5.00 kg
  Hops: 30 g
  Boil: 60 min
  OG: ?
  IBU: ?
  OG = 1 + Pale * 308 * Efficiency / 100 / Batch / 1000
  IBU = 1.65 * 0.000125^(OG - 1) * (1 - exp(-0.04 * Boil)) / 4.15 * Hops * 120 / Batch
  Boil >= 45
  Batch <= 23  # my kettle
  """

pub const ratio = "{kettle}\nRatio: ?\nRatio = IBU / ((OG - 1) * 1000)\n"

pub const scaling = """
  Efficiency: 72 % locked
  Batch: 20.0 L
  Pale: 5.20 kg
  Munich: 0.60 kg
  Crystal: 0.20 kg
  Magnum: 25 g
  Citra: 50 g
  Dry hop: 100 g
  OG: ?
  IBU: ?
  SRM: ?
  OG = 1 + (Pale * 308 + Munich * 290 + Crystal * 284) * Efficiency / 100 / Batch / 1000
  IBU = 1.65 * 0.000125^(OG - 1) / 4.15 * (Magnum * 118 + Citra * 40) / Batch
  SRM = 1.4922 * ((Pale * 3 + Munich * 9 + Crystal * 60) * 8.345 / Batch)^0.6859
  Together: Pale, Munich, Crystal
  Together: Magnum, Citra, Dry hop
  """

pub const dilution = """
  Points: 50 locked
  Volume: 20.0 L
  Target: 40
  Water: ? L
  Water = Volume * (Points / Target - 1)
  """
