ribbon 1: Down letter 4 is R, BRIDE × BEER
ribbon 2: Across letter 5 is R, WATER × TART
ribbon 3: Down letter 3 is L, STEEL × ISLE
ribbon 4: Across letter 3 is E, TREAT × CART
ribbon 5: Down letter 1 is G, ONION × GONG
ribbon 6: Across letter 5 is Y, ABBEY × BAKE
ribbon 7: Down letter 1 is R, BOOTH × ROOT
ribbon 8: Down letter 1 is L, STOOL × LOFT
ribbon 9: Down letter 4 is P, CELLO × LOOP
ribbon 10: Across letter 1 is W, WEAVE × EDGE
ribbon 11: Across letter 3 is U, FLUTE × FELL
ribbon 12: Across letter 2 is I, PIPER × DEEP
ribbon 13: Down letter 3 is O, WORLD × DOOR
ribbon 14: Down letter 4 is K, CLOAK × COOK
ribbon 15: Down letter 4 is K, BRIAR × BARK
ribbon 16: Down letter 1 is A, LEVEL × ALOE
ribbon 17: Down letter 1 is B, AWARD × BARD
ribbon 18: Down letter 4 is M, GEESE × SEAM
ribbon 19: Across letter 4 is R, PEARL × PEEL
ribbon 20: Down letter 1 is W, LADLE × WALL
ribbon 21: Across letter 3 is R, FERRY × FREE
ribbon 22: Down letter 1 is S, IGLOO × SOIL
ribbon 23: Down letter 1 is B, ARENA × BEAR
ribbon 24: Down letter 1 is H, LILAC × HAIL
ribbon 25: Across letter 4 is T, TEETH × EDGE
ribbon 26: Down letter 3 is K, EASEL × LAKE
ribbon 27: Down letter 1 is G, EASEL × GALE
ribbon 28: Across letter 1 is D, DRESS × ROSE
ribbon 29: Down letter 1 is K, ONION × KNOT
ribbon 30: Across letter 1 is T, TABLE × BEET
ribbon 31: Down letter 4 is Y, CANAL × CLAY
ribbon 32: Across letter 2 is R, BROOM × COMB
ribbon 33: Across letter 2 is L, LLAMA × AREA
ribbon 34: Down letter 4 is T, COCOA × COAT
ribbon 35: Down letter 1 is H, LILAC × HILL
ribbon 36: Down letter 4 is T, SWEET × WEST
ribbon 37: Down letter 1 is B, LEVEL × BELL
ribbon 38: Across letter 3 is V, LEVEL × EDGE
ribbon 39: Down letter 4 is R, TOAST × STAR
ribbon 40: Down letter 4 is K, PAPER × PEAK
ribbon 41: Down letter 1 is T, GEESE × TREE
ribbon 42: Across letter 3 is A, WHALE × WALL
ribbon 43: Down letter 4 is R, BERRY × BEAR
ribbon 44: Down letter 1 is R, LEVEL × REEL
ribbon 45: Down letter 1 is R, SHELL × REEL
ribbon 46: Down letter 2 is R, ARROW × AREA
ribbon 47: Down letter 1 is W, CELLO × WOOL
ribbon 48: Across letter 2 is O, MOUSE × MOSS
ribbon 49: Down letter 2 is A, TEETH × GATE
ribbon 50: Down letter 1 is H, LLAMA × HAIL
scarf 1: Down letter 1 is Q, SCROLL × QUILL
scarf 2: Down letter 5 is N, TURRET × TRAIN
scarf 3: Across letter 4 is V, DROVER × SHORE
scarf 4: Down letter 3 is A, KITTEN × GIANT
scarf 5: Down letter 4 is L, HEAVEN × WHALE
scarf 6: Down letter 2 is W, SUNSET × SWEET
scarf 7: Down letter 1 is C, TOMATO × CLOTH
scarf 8: Across letter 1 is C, COFFEE × GOOSE
scarf 9: Down letter 3 is E, CHEESE × CHEST
scarf 10: Down letter 3 is A, TEMPLE × SLATE
scarf 11: Across letter 4 is T, GROTTO × GORSE
scarf 12: Down letter 1 is E, MIRROR × EMBER
scarf 13: Down letter 5 is N, CANNON × THORN
scarf 14: Down letter 2 is R, BROOCH × ARROW
scarf 15: Down letter 5 is L, LICHEN × CREEL
scarf 16: Across letter 4 is G, BADGER × BRIAR
scarf 17: Down letter 3 is Y, METEOR × THYME
scarf 18: Down letter 1 is B, RAISIN × BRAID
scarf 19: Down letter 1 is F, FENNEL × FLEET
scarf 20: Across letter 1 is N, NETTLE × EARTH
scarf 21: Down letter 1 is S, BATTLE × SLEET
scarf 22: Across letter 1 is B, BEAVER × AGATE
scarf 23: Down letter 2 is O, TURTLE × TOWER
scarf 24: Across letter 1 is B, BEAVER × RIVER
scarf 25: Down letter 2 is T, SAILOR × STOOL
scarf 26: Across letter 2 is E, CELLAR × LARCH
scarf 27: Down letter 1 is G, ANIMAL × GRAIN
scarf 28: Across letter 1 is K, KENNEL × MELON
scarf 29: Across letter 3 is G, LAGOON × COCOA
scarf 30: Down letter 1 is T, PEBBLE × TABLE
scarf 31: Down letter 5 is N, KERNEL × GREEN
scarf 32: Across letter 3 is R, KERNEL × CHEEK
scarf 33: Down letter 3 is U, PALACE × SAUCE
scarf 34: Down letter 5 is D, FENNEL × FIELD
scarf 35: Across letter 1 is M, MUTTON × THORN
scarf 36: Down letter 4 is C, PALACE × LARCH
scarf 37: Down letter 1 is M, TURTLE × METAL
scarf 38: Across letter 1 is D, DONKEY × PENNY
scarf 39: Down letter 1 is C, MILLER × CREEL
scarf 40: Across letter 1 is B, BARLEY × CREEL
scarf 41: Across letter 1 is C, CANDLE × ADDER
scarf 42: Down letter 1 is W, SLEEVE × WEAVE
scarf 43: Across letter 3 is P, PEPPER × EAGLE
scarf 44: Across letter 5 is E, BUTTER × OTTER
scarf 45: Down letter 5 is M, SISTER × STORM
scarf 46: Down letter 1 is G, SEASON × GOOSE
scarf 47: Down letter 4 is T, LAUREL × FLUTE
scarf 48: Down letter 2 is L, BOBBIN × BLOOM
scarf 49: Down letter 5 is H, BOBBIN × BOUGH
scarf 50: Down letter 4 is A, RIDDLE × DREAM
shawl 1: Down letter 1 is T, PILGRIM × TAILOR
shawl 2: Down letter 4 is B, ALMANAC × BAMBOO
shawl 3: Across letter 6 is W, BELLOWS × LEGEND
shawl 4: Down letter 6 is N, MALLARD × FALCON
shawl 5: Down letter 1 is K, PIONEER × KITTEN
shawl 6: Down letter 2 is T, GALLERY × STABLE
shawl 7: Across letter 2 is W, SWALLOW × LENTIL
shawl 8: Down letter 3 is F, MANSION × MUFFIN
shawl 9: Down letter 4 is K, VILLAGE × PICKLE
shawl 10: Across letter 2 is O, POTTERY × RIPPLE
shawl 11: Down letter 2 is U, TRUMPET × HUNTER
shawl 12: Across letter 5 is S, CRIMSON × CUCKOO
shawl 13: Down letter 1 is L, RAMPART × LAUREL
shawl 14: Across letter 7 is E, CRUMBLE × CHURCH
shawl 15: Across letter 1 is W, WEATHER × FERRET
shawl 16: Down letter 6 is L, SPARROW × SORREL
shawl 17: Down letter 5 is I, PERFUME × HERMIT
shawl 18: Across letter 4 is L, MALLARD × GARDEN
shawl 19: Down letter 4 is L, TREETOP × GOBLET
shawl 20: Across letter 2 is K, SKIPPER × PIRATE
shawl 21: Across letter 1 is M, MONSTER × NEEDLE
shawl 22: Across letter 3 is N, MONSTER × RUSSET
shawl 23: Across letter 5 is U, LETTUCE × GROTTO
shawl 24: Down letter 1 is S, GRANARY × SANDAL
shawl 25: Across letter 1 is P, PALETTE × YELLOW
shawl 26: Down letter 1 is K, HATCHET × KNIGHT
shawl 27: Across letter 6 is E, CITADEL × CELLAR
shawl 28: Down letter 2 is A, SILENCE × MANTLE
shawl 29: Down letter 3 is R, JUBILEE × KERNEL
shawl 30: Down letter 6 is R, HERRING × DAGGER
shawl 31: Down letter 4 is N, DRESSER × DINNER
shawl 32: Down letter 1 is D, BEEHIVE × DROVER
shawl 33: Down letter 1 is B, FLANNEL × BUNDLE
shawl 34: Down letter 4 is M, SHELTER × HAMMER
shawl 35: Down letter 2 is U, LOWLAND × TUNNEL
shawl 36: Down letter 3 is P, KESTREL × RIPPLE
shawl 37: Down letter 4 is V, TROLLEY × VELVET
shawl 38: Across letter 5 is L, SCALLOP × PLANET
shawl 39: Across letter 2 is I, FIDDLER × KERNEL
shawl 40: Down letter 3 is B, STEEPLE × GOBLET
shawl 41: Across letter 6 is A, SUNDIAL × SUNSET
shawl 42: Across letter 3 is R, CURRENT × DANCER
shawl 43: Down letter 1 is B, OCTOPUS × BUTTON
shawl 44: Across letter 5 is K, BRACKEN × ACACIA
shawl 45: Down letter 1 is K, PENGUIN × KIPPER
shawl 46: Down letter 4 is D, FRECKLE × RIDDLE
shawl 47: Across letter 4 is S, ROOSTER × BAMBOO
shawl 48: Across letter 2 is N, KNITTER × WREATH
shawl 49: Across letter 7 is Y, POTTERY × PUPPET
shawl 50: Down letter 6 is W, SCALLOP × PILLOW
kilt 1: Down letter 4 is M, SQUIRREL × CRUMBLE
kilt 2: Down letter 1 is C, SURPRISE × CRUMPET
kilt 3: Across letter 1 is K, KEYSTONE × ECLIPSE
kilt 4: Across letter 1 is H, HANDLOOM × SANDBAR
kilt 5: Down letter 1 is O, HERITAGE × OATCAKE
kilt 6: Across letter 5 is N, CALENDAR × WELCOME
kilt 7: Across letter 2 is R, ARMCHAIR × BROTHER
kilt 8: Across letter 5 is T, MINSTREL × HILLTOP
kilt 9: Across letter 1 is W, WATERWAY × LATTICE
kilt 10: Down letter 3 is N, WOODWORK × MONSTER
kilt 11: Across letter 1 is B, BOOKMARK × WARBLER
kilt 12: Across letter 4 is T, FOOTSTEP × PASSAGE
kilt 13: Down letter 7 is Y, HEDGEROW × POTTERY
kilt 14: Across letter 6 is V, CARNIVAL × PAISLEY
kilt 15: Across letter 8 is L, DOORBELL × INKWELL
kilt 16: Across letter 5 is F, PINAFORE × ROWBOAT
kilt 17: Across letter 6 is H, HEDGEHOG × STEEPLE
kilt 18: Down letter 6 is P, WISTERIA × BAGPIPE
kilt 19: Across letter 7 is A, RAINCOAT × MALLARD
kilt 20: Across letter 6 is V, FESTIVAL × PATTERN
kilt 21: Across letter 1 is H, HAYSTACK × ADMIRAL
kilt 22: Across letter 8 is E, WISHBONE × BISCUIT
kilt 23: Down letter 6 is L, ALPHABET × KEYHOLE
kilt 24: Down letter 5 is I, NEWCOMER × SOLDIER
kilt 25: Across letter 7 is F, WILDLIFE × BEEHIVE
kilt 26: Down letter 5 is C, BEETROOT × TREACLE
kilt 27: Across letter 5 is B, SNOWBALL × RAILWAY
kilt 28: Across letter 2 is Q, SQUIRREL × SEASIDE
kilt 29: Across letter 2 is Q, SQUIRREL × SEAWEED
kilt 30: Across letter 1 is L, LAUGHTER × SERPENT
kilt 31: Down letter 1 is M, LAVENDER × MONSTER
kilt 32: Down letter 1 is M, BOOKMARK × MARINER
kilt 33: Across letter 1 is L, LIFETIME × HATCHET
kilt 34: Down letter 3 is R, SHOELACE × PARSLEY
kilt 35: Across letter 5 is B, HAREBELL × PATTERN
kilt 36: Down letter 5 is C, TROUSERS × TREACLE
kilt 37: Across letter 6 is N, CARDINAL × GIRAFFE
kilt 38: Down letter 5 is N, TROUSERS × SPINNER
kilt 39: Across letter 5 is C, POSTCARD × SANDBAR
kilt 40: Down letter 5 is A, TOMORROW × MUSTARD
kilt 41: Down letter 3 is N, EXPLORER × JUNIPER
kilt 42: Across letter 1 is S, SAPPHIRE × EARRING
kilt 43: Across letter 4 is G, LANGUAGE × SWEATER
kilt 44: Down letter 2 is E, SEASHELL × CEILING
kilt 45: Down letter 4 is T, MERINGUE × MYSTERY
kilt 46: Down letter 3 is D, LANGUAGE × WEDDING
kilt 47: Across letter 3 is M, DUMPLING × LULLABY
kilt 48: Down letter 2 is E, SEEDLING × MERMAID
kilt 49: Across letter 1 is G, GARGOYLE × SEAWEED
kilt 50: Across letter 5 is I, CORRIDOR × OUTPOST
