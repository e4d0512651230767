// Names for a town's places, in a new order for each town.
import random { Rng }

const substation_names = "Millrace, Gasworks, Quarry, Railyard, Brickfield, Foundry, Weir, Sawmill"

const neighborhood_names = """
  Alder Row, Almshouses, Ashgrove, Bakers Hill, Barley Close, Beacon Rise, Bell Green, Birch End,
  Bramble Way, Candle Street, Chapel Fields, Cherry Walk, Cider Lane, Clover Bank, Coopers Yard,
  Copper Beech, Dovecote, Drovers Way, Elm Park, Fairground, Fennel Court, Foxglove, Glebe Road,
  Goose Green, Hatters Row, Hawthorn, Hazel Dene, Heron Place, Holly Mount, Ivy Terrace, Juniper,
  Kiln Lane, Lantern Hill, Larkspur, Linden Square, Maltings, Maple Cross, Market End, Nightingale,
  Oak Hollow, Old Orchard, Parsonage, Pear Tree, Pinfold, Plover Street, Quince Court, Rookery,
  Rope Walk, Rowan Gardens, Saddlers Row, School Lane, Smithy Fold, Tanners Close, Thistledown,
  Tollgate, Vine Street, Weavers Court, Willow Bend, Windmill Rise, Wren Park
  """

fn shuffled(list: Str, edit rng: Rng) -> List<Text> {
  var names = List<Text>()
  for name in list.split(',') { names.push(name.trim()) }
  rng.shuffle(edit names)
  names
}

pub fn substations(edit rng: Rng, count: Size) -> List<Text> {
  shuffled(substation_names, edit rng)[..count].map(name => "{name} substation")
}

pub fn neighborhoods(edit rng: Rng) -> List<Text> { shuffled(neighborhood_names, edit rng) }
