acre aloe arch area aunt bake bale ball band bank bard bark barn bath bead beak beam bean bear beef
beer beet bell belt bend bird blue boar boat bolt bone book boot bowl bull burn cake calf calm camp
cape card cart cask cave chin clam clan clay coal coat coil coin cold colt comb cone cook cool cord
cork corn cove crab crag crop crow dale dark dawn deed deep deer dish dock doll door dove drum duck
dune dusk dyer east echo edge fair fall farm fawn feet fell felt fern fife fire fish flag flax foal
foam fold folk food foot ford fork fort free frog gale game gate gift glen glow goat gold gong gown
gull hail hall hand hare harp hawk haze heat heel herb herd hill hive home hood hoof hook hope horn
hour iris iron isle jade keel keep kelp kiln kilt king kite knee knit knot lace lake lamb lamp land
lane lark lass leaf leek lily lime line lion loaf loch loft loom loop lute malt mane mare mast meal
mile milk mill mint mist mole moon moor moss moth nest newt noon nose note oboe oven pail path peak
pear peat peel pier pine pipe plum poem pond pony pool port rain rake reed reef reel rice ring road
robe rock roof rook room root rope rose ruby rust sage sail salt sand sash seal seam seed shed ship
shoe silk sloe snow sock soil song soot soup spin stag star stew tale tart teal tent tern tide tile
toad toot town tree tuft tune twig vale veil vest vine wall warp wave weed weft well west wind wine
wing wolf wood wool wren yard yarn year

abbey acorn adder agate alder amber apple apron arena arrow aspen attic award bacon badge baker
banjo basil basin beach beard beech bench berry birch bison blaze bloom board booth bough braid
bread briar brick bride brook broom broth brush cabin cairn camel canal canoe cargo cedar cello
chain chair chalk charm check cheek cheer chess chest chick chief chill cider cliff cloak clock
cloth cloud clove coast cocoa comet coral crane cream creek creel cress crest croft crook crown
dairy daisy dance delta diary dream dress drift eagle earth easel eerie elbow elder ember fable
fairy feast fence ferry field finch flame flask fleet flint flock flood floor flour flute forge
frost fruit geese ghost giant glade glass globe glove goose gorse grain grape grass green grove
guest hazel heart heath hedge heron holly honey horse hound house hutch igloo inlet ivory jelly
jewel kayak knife knoll label ladle laird larch lemon level lilac linen llama lodge mango manor
maple marsh medal melon metal moose mouse music night north novel ocean olive onion opera organ
otter paint panda pansy paper party pasta patch peach pearl penny petal piano piper plaid plain
plant pleat plume poppy porch puppy purse quail queen quill quilt raven ridge river robin rowan
salad satin sauce scarf scone sedge shade shawl sheep sheet shelf shell shore skein skirt slate
sleet slope smoke snail spear spice spool spoon stair stalk steam steel stone stool stork storm
stove straw sugar sweet swift sword table teeth thorn thyme tiger toast tooth torch tower trail
train treat trout trunk tulip tweed twill twine twist verse wagon water weave whale wheat wheel
witch world yacht yeast

acacia almond anchor animal antler artist autumn badger bakery ballad bamboo banana banner barley
barrel basket battle beacon beaver beetle bobbin bonnet border bottle branch breeze bridge bridle
bronze brooch bubble bucket buckle bundle burrow butter button camera candle cannon canopy canvas
canyon carpet carrot castle cattle cavern celery cellar chapel cheese cherry church cinder circle
circus clover cobalt cobweb cocoon coffee collar collie column copper corner cotton cousin coyote
cradle cuckoo curlew dagger damask damson dancer desert dinner dipper donkey dragon drover engine
fabric falcon family farmer father fennel ferret fiddle finger fleece flower forest fossil friend
fringe garden garlic garnet ginger goblet goblin gravel grotto ground grouse guitar haggis hamlet
hammer hamper hearth heaven helmet hermit hollow hunter icicle indigo insect island jacket jersey
jigsaw jungle kennel kernel kettle kipper kitten knight ladder lagoon laurel legend lentil letter
lichen linnet lizard locket madder magpie mallet mantle marble market maroon meadow melody meteor
miller minnow mirror mitten mohair monkey mother muffin museum muslin mussel mutton napkin nature
nectar needle nettle noodle nutmeg orange orchid osprey oyster paddle palace pantry parade parcel
parrot pastry pebble pencil pepper pewter pickle picnic pigeon pillar pillow pirate planet plover
pocket pollen poplar potato potter prince puddle puffin puppet purple puzzle quarry quartz rabbit
radish raisin ravine ribbon riddle ripple rocket russet saddle sailor salmon sandal school scroll
season secret shadow shears shield shovel silver sister sleeve sleigh sonnet sorrel spider spirit
spring spruce square squash stable statue stitch stream street string stripe summer summit sunset
supper swatch tailor tartan tassel tavern teapot temple thatch thread throne thrush ticket timber
tinder toffee tomato tunnel turnip turret turtle valley velvet vessel violet violin voyage waffle
walnut walrus weasel weaver willow window winter wizard wreath yarrow yellow

admiral almanac anemone antique apricot archway avocado bagpipe balcony balloon bannock banquet
bargain bedroom beehive bellows biscuit bittern blanket blossom bonfire boulder bouquet bracken
bramble brocade brother buffalo butcher buzzard cabbage cabinet captain caramel caravan cascade
catfish ceiling channel chapter chariot cheddar cheetah chicken chiffon chimney chowder citadel
climate cobbler coconut compass concert costume cottage council country cricket crimson crofter
crumble crumpet crystal cupcake currant current curtain cushion custard cypress daytime dessert
dewdrop diamond dolphin doorway drawing dresser drizzle drummer dungeon earring eclipse emerald
evening fantasy feather fiddler firefly flannel fortune freckle gallery garland garment gateway
giraffe glacier glimmer glitter goddess gosling granary granite griddle haddock halibut hammock
handbag harmony harness harvest hatchet hayloft heather herring hickory highway hillock hilltop
history holiday horizon iceberg inkwell jackdaw jasmine journal journey jubilee juniper kestrel
keyhole kingdom kinsman kitchen knitter lantern lapwing lattice leather leopard lettuce library
lobster lowland lullaby machine mallard mammoth mansion mariner meander mermaid message mineral
monarch monster morning mustard mystery narwhal network nursery oatcake oatmeal octopus orchard
ostrich outpost package paddock painter paisley palette pancake panther paprika parasol parsley
parsnip passage pasture pathway pattern peacock pelican pendant penguin perfume picture pilgrim
pioneer pitcher plateau platter popcorn pottery prairie present pretzel pudding pumpkin pyramid
quarter raccoon railway rainbow rampart redwood rhubarb rooftop rooster rosebud rosette rowboat
saffron sampler sandbar sapling sardine satchel sausage scallop scarlet scholar seagull seaside
seaweed serpent shallot shelter sherbet shuttle silence skillet skipper skylark slipper snowman
soldier sparrow spinach spindle spinner station steeple stirrup sunbeam sundial sunrise swallow
sweater tadpole teacher tempest terrace terrier textile thicket thimble thistle thunder tractor
trawler treacle treadle treetop trellis trinket trolley truffle trumpet unicorn vanilla village
vinegar vintage volcano wagtail warbler warrior weather wedding weekend welcome whisker whisper
whistle wildcat

airplane alphabet amethyst ancestor anteater antelope aquarium armchair backpack barbecue barnacle
barnyard baseball bathrobe beetroot birdbath birdsong birthday blizzard bluebell bluebird bookcase
bookmark bookshop bracelet broccoli building bullfrog calendar campfire cardigan cardinal carnival
carousel carriage cashmere cauldron causeway ceremony champion charcoal chestnut children chipmunk
cinnamon clarinet clearing cloister clothing coleslaw compound corduroy corridor crescent crockery
crossing cucumber cupboard daffodil darkness daughter daybreak daydream daylight dinosaur distance
doorbell doorstep dormouse doughnut dovecote downhill downpour dressing driveway duckling dumpling
eggplant eggshell elephant engineer entrance envelope evermore explorer farewell farmland farmyard
festival fireside firewood firework flagpole flamingo flapjack flounder folklore football foothill
footpath footstep forecast forester fortress fountain foxglove gardener gargoyle gemstone gloaming
goldfish goodwill grandson greenery hallmark handloom handmade handrail harebell hawthorn haystack
hazelnut headland hedgehog hedgerow heirloom heritage hideaway highland hillside homeland homespun
homeward honeybee horseman hospital hyacinth inventor islander kangaroo keepsake keyboard keystone
kindling kindness knapsack knitting knitwear ladybird lakeside landlord landmark language larkspur
laughter lavender lemonade lifeboat lifetime lollipop longboat macaroni macaroon mackerel magazine
magician magnolia mahogany mainland mandolin marathon marigold mattress merchant meringue midnight
milkmaid millpond minstrel moccasin molasses molehill monument moonbeam moorland mountain mulberry
mushroom musician necklace newcomer nightcap northern notebook nuthatch ointment ornament outdoors
overcoat painting paradise passport pavilion peaceful pheasant pinafore pinecone pinwheel platform
playmate porpoise porridge portrait postcard primrose princess question railroad raincoat raindrop
rainfall reindeer riverbed roadside rosemary rosewood sailboat sandwich sapphire saucepan scissors
seafarer seahorse seashell seashore seedling sentinel serenade shamrock sheepdog shepherd shilling
shipmate shipyard shoelace shoulder skeleton skylight snowball snowdrop snowfall snowshoe songbird
southern souvenir splinter squirrel stairway stallion starfish starling stocking stranger suitcase
sunlight sunshine surprise swimming sycamore tapestry teaspoon thatcher tomorrow tortoise township
treasure triangle trombone trousers twilight umbrella universe upstairs vacation vineyard wanderer
wardrobe waterway westward wildfire wildlife windfall windmill wishbone wisteria woodcock woodland
woodpile woodwind woodwork workshop yearling yuletide
