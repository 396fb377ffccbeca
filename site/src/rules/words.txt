ace act add ado ads aft age ago aha aid ail aim air
ale all alp amp and ant any ape app apt arc are ark
arm art ash ask asp ate auk awe awl axe aye baa bad bag bah ban bar bat bay bed bee beg bet bib bid
big bin bio bit boa bob bog boo bop bot bow box boy bra bro bud bug bum bun bur bus but buy bye cab
cad cam can cap car cat caw cay chi cob cod cog con coo cop cot cow cox coy cry cub cud cue cup cur
cut dab dad dal dam day den dew did die dig dim din dip doc doe dog don dot dry dub dud due duh dun
duo dye ear eat ebb eel egg ego eke elf elk elm emu end eon era ere err eta eve ewe eye fab fad fan
far fat fax fed fee fen few fey fez fib fie fig fin fir fit fix flu fly fob foe fog fop for fox fro
fry fun fur gab gad gag gal gap gas gay gee gel gem get gig gin gnu gob god goo got gum gun gut guy
gym had hag hah ham has hat haw hay hem hen her hew hex hey hid hie him hip his hit hob hod hoe hog
hop hot how hub hue hug huh hum hut ice icy ids ilk ill imp ink inn ion ire irk its ivy jab jag jam
jar jaw jay jet jib jig job jog jot joy jug jut keg ken key kid kin kit koi lab lad lag lam lap law
lax lay lea led lee leg lei let lid lie lip lit lob log loo lop lot low lox lug lye mad man map mar
mat maw max may meh men met mew mic mid mix mob mod mom moo mop mow mud mug mum nab nag nap nay nee
net new nib nil nip nit nix nod nor not now nth nub nun nut oaf oak oar oat odd ode off oft ohm oil
old one ooh opt orb orc ore our out ova owe owl own pad pal pan pap par pat paw pay pea pee peg pen
pep per pet pew phi pic pie pig pin pip pit ply pod pop pot pox pro pry psi pub pun pup pus put rad
rag ram ran rap rat raw ray red ref rep rev rho rib rid rig rim rip rob rod roe rot row rub rue rug
rum run rut rye sac sad sag sap sat saw sax say sea see set sew sex she shy sic sim sin sip sir sis
sit six ska ski sky sly sob sod sol son sop sot sow soy spa spy sty sub sue sum sun sup tab tad tag
tam tan tap tar tat tau tax tea tee ten the tho thy tic tie tin tip toe tog tom ton too top tor tot
tow toy try tub tug tun tut tux two ugh ups urn use van vat vet vex via vie vim vow wad wag wan war
was wax way web wed wee wet who why wig win wit woe wok won woo wow wry yak yam yap yaw yea yen yep
yes yet yew yin yip yon you yum zap zed zen zip zoo

abed abet able abut aced aces ache acid acme acne acre acts adds aeon afar aged ages agog ague ahem
ahoy aide aids ails aims airs airy ajar akin alas ales alga ally alms aloe alps also alto amen amid
amps anew anon ante anti ants aped apes apex apps apse aqua arch arcs area aria arid arks arms army
arts arty ashy asks asps atom atop auks aunt aura auto avid avow away awed awes awls awry axed axes
axis axle baas babe baby back bade bags bail bait bake bald bale balk ball balm band bane bang bank
bans barb bard bare bark barn bars base bash bask bass bath bats bawl bays bead beak beam bean bear
beat beau beds beef been beep beer bees beet begs bell belt bend bent best beta bets bevy bias bibs
bide bids bier bike bile bill bind bins bird bite bits blab blah bled blew blip blob bloc blog blot
blow blue blur boar boas boat bobs bode body bogs boil bold bolt bomb bond bone bony book boom boon
boos boot bops bore born boss both bots bout bowl bows boys bozo brad brae brag bran bras brat bray
bred brew brie brig brim brio brow buck buds buff bugs bulb bulk bull bump bums bunk buns bunt buoy
burg burn burp burr burs bury bush bust busy butt buys buzz byes byte cabs cads cafe cage cake calf
call calm came camp cams cane cans cant cape caps
carb card care carp cars cart case cash cask cast cats
cave caws cays cede cell cent chai chap char chat chef chew chic chin chip chit chop chow chug chum
ciao cite city clad clam clan clap claw clay clef clip clod clog clop clot cloy club clue coal coat
coax cobs cock coda code cods cogs coif coil coin coke cola cold colt coma comb come cone cons cook
cool coop coos coot cope cops copy cord core cork corn cost cosy cots coup cove cows cozy crab crag
cram crew crib crop crow crud crux cube cubs cuds cued cues cuff cull cult cups curb curd cure curl
curs curt cusp cute cuts cyan cyst czar dabs dado dads daft dais dale dame damn damp dams dank dare
dark darn dart dash data date daub dawn days daze dead deaf deal dean dear debt deck deed deem deep
deer deft defy deli dell demi demo dens dent deny desk dewy dial dice died dies diet digs dill dime
dims dine ding dins dint dips dire dirt disc dish disk diva dive dock docs dodo doer does doff dogs
dole doll dolt dome done dons doom door dope dorm dory dose dote doth dots dour dove down doze drab
drag dram drat draw dray drew drip drop drug drum dual dubs duck duct dude duds duel dues duet duke
dull duly dumb dump dune dung dunk duos dupe dusk dust duty dyed dyer dyes each earl earn ears ease
east easy eats eave ebbs echo ecru eddy edge edit eels eggs eggy egos eked ekes elan elks elms else
emir emit emus ends envy eons epee epic eras ergo errs espy etas etch euro even ever eves evil ewer
ewes exam exit expo eyed eyes face fact fade fads fail fair fake fall fame fang fans fare farm fast
fate fats faun faux fawn faze fear feat feed feel fees feet fell felt fend fens fern feta fete feud
fiat fibs fief fife figs file fill film find fine fins fire firm firs fish fist fits five fizz flab
flag flak flap flat flaw flax flea fled flee flew flex flip flit floe flog flop flow flue flux foal
foam fobs foci foes fogs foil fold folk fond font food fool foot fops ford fore fork form fort foul
four fowl foxy fray free fret frog from fuel full fume fund furl furs fury fuse fuss gabs gaff gags
gain gait gala gale gall gals game gang gape gaps garb gash gasp gate gave gawk gaze gear geek gels
gems gene gent germ gets gift gigs gild gill gilt gins gird girl gist give glad glee glen glib glob
glow glue glum glut gnat gnaw gnus goad goal goat gobs gods goer goes gold golf gone gong good goof
gore gory gosh gout gown grab grad gram gray grew
grey grid grim grin grip grit grog grow grub gulf gull
gulp gums guns guru gush gust guts guys gyms hack hags hail hair hale half hall halo halt hams hand
hang hard hare hark harm harp hart hash hate hath hats haul have hawk haws haze hazy head heal heap
hear heat heed heel heft heir held hell helm help hemp hems hens herb herd here hero hers hewn hews
hide high hike hill hilt hind hint hips hire hiss hits hive hoar hoax hobs hock hods hoed hoes hogs
hold hole holy home hone honk hood hoof hook hoop hoot hope hops horn hose host hour howl hubs hues
huff huge hugs hula hulk hull hums hung hunk hunt hurl hurt hush husk huts hymn hype ibis iced ices
icky icon idea idle idol iffy ills imps inch info inks inky inns into ions iota iris irks iron isle
itch item jabs jack jade jail jamb jams jars jaws jays jazz jean jeep jeer jerk jest jets jibe jibs
jigs jilt jinx jive jobs jogs join joke jolt jots joys judo jugs jump junk jury just jute juts kale
keel keen keep kegs kelp kept kerb keys kick kids kill kiln kilo kilt kind king kink kiss kite kits
kiwi knee knew knit knob knot know labs lace lack lacy lads lady lags laid lain lair lake lama lamb
lame lamp land lane lank laps lard lark lash lass last late lath laud lava lawn laws lays laze lazy
lead leaf leak lean leap leas leek leer lees left legs leis lend lens lent less lest lets levy liar
lice lick lids lied lien lies lieu life lift like lilt lily limb lime limo limp limy line link lint
lion lips lira lisp list lite live load loaf loam loan lobe lobs loch loci lock loco lode loft logo
logs loin loll lone long look loom loon loop loot lope lops lord lore lorn lose loss lost loth lots
loud lout love lows lube luck luge lugs lull lump lung lure lurk lush lust lute lynx lyre mace made
mage magi maid mail maim main make male mall malt mama mane mans many maps mare mark mars mart mash
mask mass mast mate math mats maul maws mayo maze mead meal mean meat meek meet meld melt meme memo
mend menu meow mere mesa mesh mess mete mews mica mice mics mien mild mile milk mill mime mind mine
mini mink mint minx mire miso miss mist mite mitt moan moat mobs mock mode mods mold mole molt moms
monk mood moon moor moos moot mope mops more morn moss most mote moth move mows much muck muff mugs
mule mull mums murk muse mush musk must mute mutt myth naan nabs nags nail name nape naps nary nave
navy near neat neck need neon nerd nest nets nett news newt next nibs nice nick nigh nine nips nits
node nods noel noir none nook noon nope norm nose nosy note noun nova nubs nude null numb nuns nuts
oafs oaks oars oath oats obey oboe odds odes odor ogle ogre ohms oils oily oink okay okra omen omit
once ones only onto onus onyx oops ooze opal open opts opus oral orbs orca orcs ores orzo ouch ours
oust outs oval oven over ovum owed owes owls owns oxen pace pack pact pads page paid pail pain pair
pale pall palm pals pane pang pans pant papa pare park pars part pass past pate path pats pave pawn
paws pays peak peal pear peas peat peck peed peek peel peep peer pees pegs pelt pens pent peon peps
perk perm pert peso pest pets pews phew pica pick
pics pied pier pies pigs pike pile pill pine ping pink
pins pint pipe pips pita pith pits pity plan play plea plod plop plot plow ploy plug plum plus pods
poem poet poke pole poll polo pomp pond pony pool poor pope pops pore pork port pose posh post posy
pots pour pout pram pray prep prey prig prim prod prof
prom prop pros prow pubs puce puck puff pull pulp puma
pump punk puns punt puny pupa pups pure purl purr push puts putt pyre quad quay quid quip quit quiz
race rack racy raft rage rags raid rail rain raja rake ramp rams rang rank rant raps rapt rare rash
rasp rate rats rave rays raze read real ream reap rear redo reds reed reef reek reel refs rein rely
rend rent reps rest revs rhea ribs rice rich ride rids rife rift rigs rile rill rime rims rind ring
rink riot ripe rips rise risk rite road roam roan roar robe robs rock rode rods roes roil role roll
romp roof rook room root rope rose rosy rote rots rout rove rows rubs ruby rude rued rues ruff rugs
ruin rule rump rums rune rung runs runt ruse rush rust ruts sack sacs safe saga sage sago sags said
sail sake sale salt same sand sane sang sank sans saps sari sash sate save sawn saws says scab scam
scan scar scow scud scum seal seam sear seas seat sect seed seek seem seen seep seer sees self sell
semi send sent sera sere serf sets sewn sews shah sham shed shim shin ship shod shoe shoo shop shot
show shun shut sick side sift sigh sign silk sill silo silt sims sine sing sink sins sips sire sirs
site sits size skew skid skim skin skip skis skit slab slag slam slap slat slaw slay sled slew slid
slim slip slit slob sloe slog slop slot slow slue slug slum slur smog smug snag snap snip snob snot
snow snub snug soak soap soar sobs sock soda sods sofa soft soil sold sole solo some song sons soon
soot sops sore sort sots soul soup sour sown sows soya spam span spar spas spat spec sped spew spin
spit spot spry spud spun spur stab stag star stat stay stem step stet stew stir stop stow stub stud
stun subs such suck suds sued sues suet suit sulk sumo sums sung sunk suns sups sure surf swab swam
swan swap swat sway swig swim swum sync tabs tack taco tact tads tags tail take talc tale talk tall
tame tamp tang tank tans tape taps tare tarn taro tarp tars tart task taut taxi teak teal team tear
teas teat tech teed teem teen tees tell temp tend tens
tent term tern test text than that thaw thee them then
they thin this thou thru thud thug thus tick tics tide tidy tied tier ties tiff tile till tilt time
tine tins tint tiny tips tire toad toed toes tofu toga togs toil told toll tomb tome toms tone tong
tons took tool toot tops tore torn tors tort toss tote tots tour tout town tows toys trad tram trap
tray tree trek trig trim trio trip trod trot true tsar tuba tube tubs tuck tuft tugs tuna tune tuns
turf turn tusk tutu twee twig twin twit twos tyke type typo tyre ugly undo unit unto upon urea urge
urns used user uses vain vale vane vans vary vase vast vats veal veer veil vein veld vend vent verb
very vest veto vets vial vibe vice vied vies view vile vine viol visa vise void vole volt vote vows
wade wads waft wage wags waif wail wait wake walk wall wand wane want ward ware warm warn warp wars
wart wary wash wasp wast watt wave wavy waxy ways weak weal wean wear webs weds weed week weep weft
weir weld well welt wend went wept were west wets what when whet whey whim whip whir whoa whom wick
wide wife wigs wild wile will wilt wily wimp wind wine wing wink wins wipe wire wiry wise wish wisp
with wits woes woke woks wolf womb wont wood wool woos word wore work worm worn wove wrap wren writ
yaks yams yank yaps yard yarn yawn yaws yeah year yell yelp yens yeti yews yips yoga yogi yoke yolk
yore your yuck yule yurt zany zaps zeal zeds zero zest zinc zing zips zone zoom zoos

aback abate abbey abets abhor abide abler abode abort about above abuse abuts abuzz abyss ached
aches acids acing acorn acres acrid acted actor acute adage adapt added adder adept adieu admit
adobe adopt adore adorn adult aegis aeons affix
afire afoot afoul after again agape agate agent agile
aging aglow agony agree ahead aided aides ailed aimed aired airer aisle alarm album alder alert
algae algal alias alibi alien align alike alive allay alley allot allow alloy aloes aloft aloha
alone along aloof aloud alpha altar alter altos amass amaze amber amble amend amino amiss amity
among amour ample amply amuse angel anger angle angry angst anime anise ankle annex annoy annul
anode anted antes antic antsy anvil aorta apace apart aphid aping apnea apple apply apron apses
aptly arbor arced ardor areas arena argon argue arias arise armed aroma arose array arrow arson
artsy ashen ashes aside asked askew aspen aspic assay asset aster astir atlas atoll atoms atone
attar attic audio audit auger aught augur aunts aunty aural auras autos avail avert avian avoid
avows await awake award aware awash awful awing awoke axial axing axiom axles azure baaed babes
backs bacon badge badly bagel baggy bails baits baked baker bakes baled bales balks balls balms
balmy balsa banal bands banes bangs banjo banks barbs bards bared barer bares barge barks barmy
barns baron basal based baser bases basic basil basin basis basks baste batch bated bathe baths
batik baton batty bawls bayed bayou beach beads beady beaks beams beans beard bears beast beats
beaus beaut beech beefs beefy beeps beers beets befit began begat beget begin begot begun beige
being belch belie belle bells belly below belts bench bends bendy beret berry berth beryl beset
bests betas bevel bezel bible bided bides bidet biers bigot biked biker bikes bilge bills binds
binge bingo biome biota biped birch birds birth bison biter bites bitty blabs black blade blame
bland blank blare blast blaze bleak bleat bleed bleep blend bless blest blimp blind blink blips
bliss blitz bloat blobs block blocs blogs bloke blond blood bloom blots blown blows bluer blues
bluff blunt blurb blurs blurt blush board boars boast boats boded bodes bogey boggy bogus boils
bolts bombs bonds boned bones bongo bonny bonus booed books booms boons boost booth boots booty
booze borax bored borer bores borne boron bosom bossy botch bough bound bouts bowed bower bowls
boxed boxer boxes brace brads braes brags braid brain brake brand brans brash brass brats brave
bravo brawl brawn brays bread break bream breed brews briar bribe brick bride brief brier bries
brigs brims brine bring brink briny brisk broad broil broke brood brook broom broth brown brows
brunt brush brute bucks buddy budge buffs buggy bugle build built bulbs bulge bulks bulky bulls
bully bumps bumpy bunch bunks bunny bunts buoys burly burns burnt burps burro burrs burst bused
buses bushy busts butte butts buyer bylaw bytes byway cabal cabin cable cacao cache cacti caddy
cadet cadge cadre cafes caged cages cagey cairn caked cakes calls calms calve camel cameo camps
canal candy caned canes canoe canon canto caper
capes carat carbs cards cared carer cares cargo carol
carps carry carte carts carve cased cases casks caste casts catch cater catty cause caved caves
cawed cease cedar ceded cedes cello cells cents chafe chaff chain chair chalk champ chant chaos
chaps chard charm chars chart chary chase chasm chats cheap cheat check cheek cheep cheer chefs
chess chest chews chewy chick chide chief child chili chill chime chimp china chins chips chirp
chits chive choir choke chomp chops chord chore chose chuck chugs chums chunk churn chute cider
cigar cilia cinch circa cited cites civet civic civil clack claim clamp clams clang clank clans
claps clash clasp class claws clays clean clear cleat clefs cleft clerk click cliff climb clime
cling clink clips cloak clock clods clogs clone clops close cloth clots cloud clout clove clown
cloys clubs cluck clued clues clump clung coach coals coast coats cobra cocks cocoa codas coded
coder codes coils coins colas colds colic colon
color colts comas combo combs comes comet comfy comic
comma conch condo cones conga conic cooed cooks cools coops coots coped copes copse coral cords
cored corer cores corgi corks corns corny corps costs couch cough could count coupe coups court
coven cover coves covet cowed cower coyly crabs crack craft crags cramp crams crane crank crash
crass crate crave crawl craze crazy creak cream credo creed creek creel creep crepe crept crest
crews cribs crick cried crier cries crime crimp crisp croak crock croft crone crony crook croon
crops cross crowd crown crows crude cruel cruet crumb crush crust crypt cubed cubes cubic cubit
cuffs cuing culls cults cumin curbs curds cured cures curio curls curly curry curse curve curvy
cushy cusps cuter cycle cynic cysts czars daddy daily dairy daisy dales dally dames damns damps
dance dandy dared dares darns darts dated dater dates datum daubs daunt dawns dazed dazes deals
dealt deans dears death debit debts debug debut decaf
decal decay decks decor decoy deeds deems defer deice
deify deign deism deist deity delay delft delis dells delta delve demon demos demur denim dense
dents depot depth derby desks deter detox deuce
devil dials diary diced dices dicey diets digit dills
dimes dimly dinar dined diner dines dingo dings dingy dinky dints diode direr dirge dirty disco
discs disks ditch ditto ditty divan divas dived diver dives dizzy docks dodge dodos doers doffs
dogma doing doled doles dolls dolor dolts domed domes donor donut dooms doors doped dopes dopey
dorms dosed doses doted doter dotes dotty doubt dough douse doves dowdy dowel downs downy dowry
dowse dozed dozen dozes draft drags drain drake drama drams drank drape drawl drawn draws drays
dread dream drear dregs dress dried drier dries drift drill drily drink drips drive droll drone
drool droop drops dross drove drown drugs druid drums drunk dryad dryer dryly ducal ducat duchy
ducks ducts dudes duels duets dukes dulls dully dummy dumps dumpy dunce dunes dunks duped dupes
dusks dusky dusts dusty duvet dwarf dwell dwelt dyers dying eager eagle earls early earns earth
eased easel eases eaten eater eaves ebbed ebony eclat edged edges edict edify edits eerie egged
egret eider eight eject eking eland elate elbow elder elect elegy elfin elide elite elope elude
elven elves email embed ember emirs emits emoji
emote empty enact ended endow enemy enjoy ennui ensue
enter entry envoy epics epoch epoxy equal equip erase erect erode erred error erupt essay ester
ether ethic ethos etude euros evade evens event every evict evils evoke ewers exact exalt exams
excel exert exile exist exits expel extol extra exude exult eyrie fable faced faces facet facts
faded fades fails faint fairs fairy faith faked fakes falls false famed fames fancy fangs farce
fared fares farms fasts fatal fates fatty fault fauna fauns favor fawns faxed faxes fazed fazes
fears feast feats feeds feels feign feint fells felon fence fends feral ferns ferry fetal fetch
feted fetes fetid fetus feuds fever fewer fiber fibre fiefs field fiend fiery fifes fifth fifty
fight filch filed files filet fills filly films filmy filth final finch finds fined finer fines
finis fiord fired fires firms first fishy fists fives fixed fixer fixes fizzy fjord flags flail
flair flake flaky flame flank flaps flare flash flask flats flaws fleas fleck flees fleet flesh
flick flier flies fling flint flips flirt flits float flock floes flogs flood floor flops flora
floss flour flout flown flows flues fluff fluid fluke flume flung flunk flush flute flyer foals
foams foamy focal focus foggy foils foist folds folio folks folly fonts foods fools foots foray
force fords forge forgo forks forms forte forth forts forty forum fouls found fount fours fowls
foxed foxes foyer frail frame frank fraud frays freak freed freer frees fresh frets friar fried
fries frill frisk frizz frock frogs frond front frost froth frown froze fruit fudge fuels fully
fumed fumes funds fungi funky funny furls furor furry fused fuses fussy fuzzy gable gaily gains
gaits galas gales galls gamed gamer games gamma gamut gangs gaped gapes garbs gases gasps gassy
gated gates gaudy gauge gaunt gauze gawks gazed
gazes gears gecko geeks geeky geese genes genie genii
genre gents genus germs ghost ghoul giant giddy gifts gilds gills girds girls girly girth given
giver gives glade gland glare glass glaze gleam glean glees glens glide glint glitz gloat globe
globs gloom glory gloss glove glows glued glues gluts glyph gnash gnats gnaws gnome goads goals
goats godly goers going golds golfs goner gongs goods gooey goofs goofy goose gored gores gorge
gorse gouge gourd gowns grabs grace grade grads
graft grail grain grams grand grant grape graph grasp
grass grate grave gravy grays graze great grebe green
greet greys grids grief grill grime grimy grind grins
gripe grips grist grits groan groin groom grope gross group grout grove growl grown grows grubs
gruel gruff grunt guano guard guava guess guest guide guild guile guilt guise gulfs gulls gully
gulps gummy gurus gusto gusts gusty gutsy habit hacks haiku hails hairs hairy halal halls halos
halts halve hammy hands handy hangs happy hardy hared harem hares harks harms harps harry harsh
harts haste hasty hatch hated hater hates hauls haunt haven hawks hazed hazel hazes heads heady
heals heaps heard hears heart heath heats heave heavy hedge heeds heels hefts hefty heirs heist
helix hello hells helms helps hence henna herbs herds heron hewed hewer hexed hexes hides hiked
hiker hikes hills hilly hilts hinds hinge hints hippo hired hirer hires hitch hives hoard hoary
hobby hocks hoist holds holed holes holly homed homer homes homey honed hones honey honks honor
hoods hoofs hooks hoops hoots hoped hopes horde horns horse hosed hoses hosts hotel hotly hound
hours house hovel hover howls huffs huger hulas hulks hulls human humid humor humus hunch hunks
hunts hurls hurry hurts husks husky hutch hydra hyena hymns hyped hypes icier icily icing icons
ideal ideas idiom idiot idled idler idles idols
idyll igloo image impel imply inane inapt inbox incur
index indie inept inert infer ingot inked inlay
inlet inner input inset inter intro inure ionic iotas
irate irked irons irony isles islet issue itchy items ivies ivory jacks jades jails jambs jaunt
jawed jazzy jeans jeeps jeers jelly jerks jerky jests jetty jewel jibed jibes jiffy jilts jived
jives joins joint joist joked joker jokes jolly jolts joule joust judge juice juicy jumbo jumps
jumpy junks junta juror jutes kaput karat karma kayak kebab keels keeps kerbs keyed khaki kicks
kills kilns kilos kilts kinds kings kinks kiosk kites kitty kiwis knack knave knead kneed kneel
knees knell knelt knife knits knobs knock knoll knots known knows koala krill kudos label labor
laced laces lacks laden ladle lager laird lairs laity lakes lamas lambs lamed lamer lames lamps
lance lands lanes lanky lapel lapse larch lards large largo larks larva laser lasso lasts latch
later latex lathe laths latte lauds laugh lavas lawns layer lazed lazes leach leads leafs leafy
leaks leaky leans leant leaps leapt learn lease leash least leave ledge leech leeks leers leery
lefts legal legit lemma lemon lemur lends leper levee level lever liars libel licks liege liens
lifer lifts light liked liken likes lilac lilts limbo limbs limes limit limos limps lined linen
liner lines lingo links lions lipid lisps lists liter lithe litre lived liver lives livid llama
loads loafs loams loamy loans loath lobby lobes local locks locus lodes lodge lofts lofty logic
login logos loins lolls loner longs looks looms loons loops loopy loose loots loped lopes lords
lores lorry loser loses lotus louse lousy louts loved lover loves lowed lower lowly loyal lucid
lucky lucre lulls lumen lumps lumpy lunar lunch lunge lungs lupin lurch lured lures lurid lurks
lusts lusty lutes lying lymph lyres lyric macaw maces macho macro madam madly mages magic magma
maids mails maims mains maize major maker makes males malls malts mamas mamba mambo manes mange
mango mangy mania manic manly manna manor manse manta maple march mares marks marry marsh marts
maser masks mason masts match mated mates matey maths matte mauls mauve maxim maybe mayor mazes
meads meals mealy means meant meats meaty medal media medic meets melds melee melon melts memes
memos mends menus meows mercy merer merge merit merry mesas messy metal meted meter metes metre
metro mewed micro midge midst might miler miles milks milky mills mimed mimes mimic mince minds
mined miner mines minim minis minks minor mints minty minus mired mires mirth miser mists misty
miter mites mitre mitts mixed mixer mixes moans moats mocha mocks modal model modem modes mogul
moist molar molds moldy moles molts money monks month moods moody mooed moons moors moose moped
mopes moral morel moron morph mossy motel motes motet moths motif motor motto moult mound mount
mourn mouse mousy mouth moved mover moves movie mowed mower mucks mucky mucus muddy muffs muggy
mulch mules mulls mummy munch mural murky mused muses mushy music musks musky musty muted mutes
mutts myrrh myths nacho nadir nails naive naked named names nanny napes nasal nasty natal natty
naval navel naves nears necks needs needy neigh nerds nerdy nerve nervy nests never newer newly
newts nicer niche nicks niece nifty night nines ninja ninth nippy niter nitre nitro noble nobly
nodal nodes noise noisy nomad nonce nooks noons noose norms north nosed noses nosey notch noted
notes nouns novas novel nudge nurse nutty nylon nymph oaken oared oases oasis oaten oaths obese
obeys oboes occur ocean ocher ochre octal octet
odder oddly odors odour offal offer often ogled ogles
ogres oiled oiler oinks okapi olden older oldie olive omega omens omits onion onset oozed oozes
opals opens opera opine opium opted optic orate orbit orcas order organ osier other otter ought
ounce ousts outdo outed outer outgo outre ovals ovary ovens overt ovine ovoid owing owlet owned
owner oxide ozone paced pacer paces packs pacts paddy padre paean pagan paged pager pages pails
pains paint pairs paled paler pales palls pally palms palsy panda panel panes pangs panic pansy
pants papal papas paper pared pares parka parks parry parse parts party pasta paste pasts pasty
patch pates paths patio patty pause paved paves pawed pawns payee payer peace peach peaks peals
pearl pears peats peaty pecan pecks pedal peeks peels peeps peers peeve pelts penal pence penne
penny peons peony peppy perch peril perks perky
perms pesky pesos pesto pests petal peter petty phase
phone phony photo piano picks picky piece piers piety piggy pikes piled piles pills pilot pinch
pined pines pings pinks pinky pinto pints pious piped piper pipes pique pitas pitch pithy pivot
pixel pixie pizza place plaid plain plait plane plank plans plant plate plays plaza plead pleas
pleat plied plies plods plonk plops plots plows ploys pluck plugs plumb plume plump plums plush
poach podgy poems poesy poets point poise poked poker pokes polar poles polio polka polls polyp
ponds pools popes poppy porch pored pores porky ports posed poser poses posit posse posts potty
pouch pound pours pouts power prams prank prate
prawn prays preen preps press preys price prick pride
pried pries prigs prime print prior prism prize probe
prods promo proms prone prong proof props prose prosy
proud prove prowl prows proxy prude prune psalm psych pucks pudgy puffs puffy pulls pulps pulpy
pulse pumas pumps punch punks punts pupae pupas pupil puppy puree purer purge purls purrs purse
pushy putts putty pylon pyres quack quads quaff quail quake qualm quark quart quash quasi quays
queen quell query quest queue quick quiet quill quilt quips quirk quite quits quoit quota quote
rabbi rabid raced racer races racks radar radii radio radon rafts raged rages raids rails rains
rainy raise rajas raked rakes rally ramen ramps ranch range rangy ranks rants rapid rarer rasps
raspy rated rater rates ratio ratty raved raven raves rawer rayon razed razes razor reach react
reads ready realm reals reams reaps rearm rears rebel rebut recap recur redid reeds reedy reefs
reeks reels refer refit regal rehab reign reins relax relay relic relit remit remix renal rends
renew rents repay repel reply reran rerun resat
reset resin resit rests retch retie retro retry reuse
revel rheas rhino rhyme rices rider rides ridge rifle rifts right rigid rigor riled riles rills
rimes rinds rings rinks rinse riots ripen riper risen riser rises risks risky rites ritzy rival
river rivet roach roads roams roans roars roast robed robes robin robot rocks rocky rodeo rogue
roils roles rolls romps roofs rooks rooms roomy roost roots roped ropes roses rosin rotor rouge
rough round rouse route routs roved rover roves rowan rowdy rowed rower royal ruddy ruder ruffs
rugby ruing ruins ruled ruler rules rumba rumor
rumps runes rungs runic runny runts rupee rural ruses
rusts rusty saber sable sabre sacks sadly safer safes sagas sages saggy sahib sails saint sakes
salad sales sally salon salsa salts salty salve salvo samba sands sandy saner sappy saris sassy
sated sates satin satyr sauce saucy sauna saute saved saver saves savor savoy savvy sawed scabs
scald scale scalp scaly scamp scams scans scant scare scarf scars scary scene scent scion scoff
scold scone scoop scoot scope score scorn scour scout scowl scows scram scrap scree screw scrub
scrum scuds scuff scull seals seams seamy sears seats sebum sects sedan sedge seeds seedy seeks
seems seeps seers seine seize sells semis sends sense sepal sepia serfs serge serif serum serve
servo setup seven sever sewed sewer sexes shack shade shady shaft shake shaky shale shall shalt
shame shams shank shape shard share shark sharp shave shawl sheaf shear sheds sheen sheep sheer
sheet sheik shelf shell shied shier shies shift shims shine shins shiny ships shire shirk shirt
shoal shock shoes shone shook shoos shoot shops shore shorn short shots shout shove shown shows
showy shred shrew shrub shrug shuns shush shuts shyly sided sides sidle siege sieve sifts sighs
sight sigil sigma signs silks silky sills silly silos silts silty since sines sinew singe sings
sinks sinus sired siren sires sisal sitar sited sites sixes sixth sixty sized sizes skate skein
skews skids skied skier skies skiff skill skimp skims skins skips skirt skits skulk skull skunk
slabs slack slags slain slake slams slang slant slaps slash slate slats slave slaws slays sleds
sleek sleep sleet slept slews slice slick slide slier slime slims slimy sling slink slips slits
slobs sloes slogs sloop slope slops slosh sloth slots slows slugs slump slums slung slunk slurp
slurs slush slyly smack small smart smash smear smell smelt smile smirk smite smith smock smoke
smoky smote snack snags snail snake snaky snaps snare snarl sneak sneer snide sniff snipe snips
snobs snoop snore snort snout snows snowy snubs snuff soaks soaps soapy soars sober socks sodas
sofas soggy soils solar soled soles solid solos solve sonar songs sonic sooty soppy sorer sores
sorry sorts souls sound soups soupy sours south sowed sower space spade spank spans spare spark
spars spasm spate spats spawn speak spear speck specs speed spell spelt spend spent spews spice
spicy spied spiel spies spike spiky spill spilt spine spins spiny spire spite spits splat splay
split spoil spoke spoof spook spool spoon spoor spore sport spots spout sprat spray spree sprig
spuds spume spurn spurs spurt squad squat squid stabs stack staff stage stags staid stain stair
stake stale stalk stall stamp stand stank stare stark stars start stash state stats stave stays
stead steak steal steam steed steel steep steer stein stele stems steno stent steps stern stews
stick sties stiff stile still stilt sting stink stint stirs stoat stock stoic stoke stole stoma
stomp stone stony stood stool stoop stops store stork storm story stout stove stows strap straw
stray strew strip strum strut stubs stuck studs study stuff stump stung stunk stuns stunt style
suave sucks suede sugar suing suite suits sulks sulky sully sumac sunny sunup super surer surfs
surge surly sushi sutra swabs swami swamp swank swans swaps swarm swath swats sways swear sweat
sweep sweet swell swept swift swigs swill swims swine swing swipe swirl swish swoon swoop sword
swore sworn swung syncs synod syrup tabby table taboo tacit tacks tacky tacos taffy taiga tails
taint taken taker takes tales talks talky tally talon tamed tamer tames tamps tango tangs tangy
tanks taped taper tapes tapir tardy tares tarns taros tarot tarps tarry tarts taser tasks taste
tasty tater tatty taunt taupe tawny taxed taxes taxis teach teaks teals teams tears teary tease
teats teddy teems teens teeny teeth telex tells
tempo temps tempt tench tends tenet tenon tenor tense
tenth tents tepee tepid terms terns terra terse tests testy texts thank thaws theft their theme
there these theta thick thief thigh thine thing think thins third thong thorn those three threw
throb throw thrum thuds thugs thumb thump thyme tiara tibia ticks tidal tided tides tiers tiffs
tiger tight tilde tiled tiler tiles tills tilts timed timer times timid tines tinge tints tipsy
tired tires titan tithe title toads toast today toddy togas toils token tolls tombs tomes tonal
toned toner tones tongs tonic tonne tools tooth toots topaz topic torch torso torte torts torus
total toted totem totes touch tough tours touts towed towel tower towns toxic toxin toyed trace
track tract trade trail train trait tramp trams traps trash trawl trays tread treat treed trees
treks trend tress triad trial tribe trice trick tried tries trill trims trios tripe trips trite
troll troop trope troth trots trout trove truce truck truer truly trump trunk truss trust truth
tryst tsars tubas tubby tuber tubes tucks tufts tulip tulle tummy tumor tunas tuned tuner tunes
tunic turbo turfs turns tusks tutor tutus tuxes twain twang tweak tweed tweet twice twigs twill
twine twins twirl twist twits tying tykes typed types typos tyres udder ulcer ultra umber umbra
uncle uncut under undid undue unfed unfit unify union unite units unity unlit unmet unpin unset
untie until unwed unzip upend upper upset urban urged urges urine usage users usher using usual
usurp usury utter vague vales valet valid valor value valve vanes vapid vapor vases vault veers
vegan veils veins veldt venal vends venom vents venue verbs verge verse verso verve vests vexed
vexes vials vibes vicar vices video views vigil vigor viler villa vines vinyl viola viols viper
viral virus visas vises visit visor vista vital vivid vixen vocal vodka vogue voice voids voles
volts vomit voted voter votes vouch vowed vowel vying wacky waded wader wades wafer wafts waged
wager wages wagon waifs wails waist waits waive waked wakes walks walls waltz wands waned wanes
wants wards wares warms warns warps warts warty washy wasps waste watch water watts waved waver
waves waxed waxen waxes weals weans wears weary weave wedge weeds weedy weeks weeps weepy wefts
weigh weird weirs welds wells welts wends whack whale wharf wheat wheel whelk whelp where whets
which whiff while whims whine whips whirl whirs whisk whist white whole whoop whorl whose wicks
widen wider widow width wield wiles wills wilts wimps wince winch winds windy wines wings winks
wiped wiper wipes wired wires wiser wisps wispy
witch witty wives woken woman wombs women wonky woods
woody wooed wooer wools wooly woozy words wordy works world worms worry worse worst worth would
wound woven wrack wraps wrath wreak wreck wrens wrest wring wrist write writs wrong wrote wrung
wryly xenon yacht yanks yards yarns yawed yawns yearn years yeast yells yelps yetis yield yodel
yogis yoked yokel yokes yolks young yours youth yucca yummy yurts zebra zeros zests zesty zings
zippy zonal zoned zones zooms

abacus abated abates abbeys abhors abided abides abject ablaze ablest aboard abodes aborts abound
abroad abrupt absent absorb absurd abused abuses accent accept access accord accost accrue accuse
aching acidic acorns acquit across acting action active actors actual acumen adages adapts adders
addict adding adepts adhere adieus adjoin adjust
admire admits adobes adopts adored adores adorns adrift
adroit adults advent adverb advice advise aerate aerial affair affect affirm afford afield aflame
afloat afraid afresh agates ageing ageism agency agenda agents aghast agreed agrees aiding ailing
aiming airbag airers airier airily airing airman airmen airway aisles alarms albeit albino albums
alcove alders alerts alibis aliens alight aligns alkali allays allege alleys allied allies allots
allows alloys allude allure almond almost alpaca alphas alpine altars alters always amazed amazes
amazon ambers ambled ambles ambush amends amoeba amoral amount amours ampere amulet amused amuses
analog anchor anemia anemic angels angers angled angler angles animal ankles anneal annoys annual
annuls anodes anoint anorak answer anthem anther antics antler anvils anyhow anyone anyway aortas
aortic apathy apexes aphids apiece aplomb apogee appall appeal appear append apples aprons arable
arbors arcade arcane arched archer arches arcing arctic ardent arenas argent argued argues arisen
arises armada armful armies arming armory armpit aromas around arouse arrays arrest arrive arrows
artery artful artist ascend ascent ashore ashram asides asking asleep aspect aspens aspire assail
assent assert assess assets assign assist assort assume assure astern asters asthma astral astray
astute asylum atolls atomic atonal atoned atones atrium attach attack attain attend attest attics
attire attune auburn audits augers august auntie aurora author autism autumn avails avatar avenge
avenue averse averts aviary avidly avoids awaits awaked awaken awakes awards aweigh awhile awning
awoken axioms azalea baaing babble babies baboon backed backer backup badger badges baffle bagels
bagged bailed baited bakers bakery baking balder baling balked ballad balled ballet ballot balsam
balsas bamboo banana banded bandit banged banger bangle banish banjos banked banker banned banner
bantam banter barber barely barest barged barges baring barium barked barker barley barman barons
barred barrel barren barrow barter basalt basest bashed bashes basics basils basing basins basked
basket basses basset basted bastes bathed bathes batons batted batten batter battle bauble bawled
baying bayous bazaar beacon beaded beagle beaker beamed beanie beards bearer beasts beaten beater
beauty beaver became beckon become bedded bedlam beeped beetle befall befell befits before begets
beggar begged begins behalf behave behead beheld behest behind behold beings belfry belied belief
belies belled belles bellow belong belted beluga bemoan bemuse bender benign berate bereft berets
berths besets beside bestow betide betray better bevels bevies beware beyond biased biases bibles
biceps bicker bidder bidets biding bigger bigots bikers biking bikini bilges billed billow binary
binder binged binges binned biomes biopsy bipeds bireme births bisect bishop bisons bisque bistro
biters biting bitten bitter blacks blades blamed blames blanks blared blares blasts blazed blazer
blazes bleach bleary bleats bleeds bleeps blends blight blimps blinds blinks blithe bloats blocks
blokes blonde blonds bloods bloody blooms blotch blouse blower bluest bluffs bluish blunts blurbs
blurry blurts boards boasts boated boater bobbed bobbin bobble bobcat bodice bodies bodily boding
bogged boggle boiled boiler bolder boldly bolted bombed bomber bonded bongos bonier boning bonnet
bonsai booing booked boomed boosts booted booths bootie bopped border boreal borers boring borrow
bosoms bossed bosses botany bother bottle bottom boughs bought bounce bouncy bounds bounty bovine
bowers bowing bowled bowler boxers boxing boyish braced bracer braces braids brains braise braked
brakes branch brands brandy brassy braved braver braves brawls brawny brayed brazen breach breads
breaks breams breast breath breech breeds breeze breezy brewed brewer briars bribed bribes bricks
bridal brides bridge bridle briefs briers bright brined brines brings brinks broach brogue broils
broken broker bronco bronze brooch broods brooks brooms broths browns browse bruise brunch brunts
brutal brutes bubble bubbly bucked bucket buckle budded budged budges budget budgie buffed buffer
buffet bugged bugler bugles builds bulged bulges bullet bumble bumped bumper bundle bungee bungle
bunion bunked bunker bunted buoyed burble burden bureau burger burial buried buries burlap burned
burner burped burros burrow bursar bursts bushel bushes busied busier busies busily busker busted
buster bustle butane butler butted butter buttes button buyers buying buzzed buzzer buzzes bygone
bylaws bypass byways cabals cabana cabins cabled cables cacaos cached caches cackle cactus caddie
cadets cadres caftan caging cairns cajole caking calico called caller callow callus calmed calmer
calmly calved calves camber camels cameos camera camped camper campus canals canape canary cancel
cancer candid candle candor canine caning canker canned cannon cannot canoes canons canopy canter
canton cantos canvas canyon capers capped captor carafe carats carbon career carers caress cargos
caries caring carnal carols carpal carpel carpet carrot carted cartel carter carton carved carver
carves casein cashed cashes cashew casing casino casket caster castes castle castor casual catchy
caters catkin catnap catnip cattle caucus caught causal caused causes caveat cavern caviar caving
cavity cavort cawing ceased ceases cedars ceding celery cellar cellos cement censor census center
centre cereal cerise chafed chafes chaffs chains chairs chaise chalet chalks chalky champs chance
change chants chapel chards charge charms charts chased chaser chases chasms chaste chatty cheats
checks cheeks cheeky cheeps cheers cheery cheese cheesy cherry cherub chests chewed chicks chided
chides chiefs chilis chills chilly chimed chimes chimps chintz chirps chisel chives choice choirs
choked chokes chomps choose choosy choppy choral chords chores chorus chosen chrome chubby chucks
chummy chunks chunky church churns chutes cicada ciders cigars cinder cinema cipher circle circus
cirrus cities citing citric citron citrus civets clacks claims clammy clamor clamps clangs clanks
claret clasps classy clause clawed cleans clears cleats cleave clefts clench clergy cleric clerks
clever cliche clicks client cliffs climax climbs climes clinch clings clinic clinks clique cloaks
cloche clocks cloned clones closed closer closes closet clothe cloths clouds cloudy clouts cloven
clover cloves clowns cloyed clucks cluing clumps clumsy clutch coarse coasts coated coaxed coaxes
cobalt cobble cobras cobweb cocked cockle cocoas cocoon coddle coders codger coding coerce coffee
coffer coffin cogent cohere cohort coiled coined colder coldly collar collie colons colony colors
colour column combat combed combos comedy comely comets comics coming commas commit common compel
comply concur condor condos confer congas conned consul convex convey convoy cooing cooked cooker
cookie cooled cooler coolly cooped cooper copied copier copies coping copped copper copses corals
cordon corers corgis coring corked cornea corner cornet corona corpse corpus corral corset cortex
cosine cosmic cosmos costly cotter cotton cougar coughs counts county coupes couple coupon course
courts cousin covens covers covert covets coward cowboy cowers cowing coyote cozier crabby cracks
cradle crafts crafty craggy cramps craned cranes cranks cranky cranny crated crater crates cravat
craved craven craves crawls crayon crazed crazes creaks creaky creams creamy crease create credit
credos creeds creeks creels creeps creepy creole crepes crests crewed cricks criers crikey crimes
crimps cringe crises crisis crispy critic croaks crocks crocus crofts crones crooks croons crouch
crowds crowed crowns cruder cruets cruise crumbs crummy crunch crusts crusty crutch crying crypts
cubing cubits cuckoo cuddle cuddly cudgel cuffed culled cupful cupola cupped curate curbed curdle
curfew curing curios curled curler curlew cursed curses cursor curtly curtsy curved curves custom
cutest cutlet cutout cutter cyborg cycled cycles cyclic cygnet cymbal cynics dabbed dabble dactyl
dagger dahlia dainty damage damask dammed damned damped dampen damper damsel damson danced dancer
dances dander dandle danger dangle danker dapper dapple daring darken darker darkly darned darner
darted darter dashed dashes daters dating dative daubed daunts dawdle dawned dazing dazzle deacon
deaden deadly deafen dealer dearer dearie dearly dearth deaths debase debate debits debris debtor
debugs debunk debuts decade decals decamp decant decays deceit decent decide decked decode decors
decoys decree deduce deduct deemed deepen deeper deeply deface defame defeat defect defend defers
defied defies defile define deform defray defter deftly defuse degree deiced deices deigns deists
deject delays delete deltas delude deluge deluxe delved delves demand demean demise demons demote
demure demurs denial denied denier denies denims denote denser dental dented denude depart depend
depict deploy deport depose depots depths depute deputy derail deride derive dermal dermis descry
desert design desire desist despot detach detail detain detect deters detest detour device devils
devise devoid devote devour devout dewlap diadem dialed dialer dialog diaper diatom dibble dicing
diesel dieted dieter differ digest digger digits dilate dilute dimmed dimmer dimple dinars diners
dinged dinghy dingle dingos dining dinned dinner diodes dioxin dipole dipped dipper direct direst
dirges disarm discos discus dishes dismal dismay disown dispel distal distil disuse dither divans
divers divert divest divide divine diving docent docile docked docker docket doctor dodder dodged
dodger dodges doffed dogged dogleg dogmas doings doling dollar dollop dolmen domain doming domino
donate donkey donned donors donuts doodle doomed doping dorado dormer dorsal dosage dosing dotage
doting dotted double doubly doubts doughs doughy dourly doused douses dowels downed dowsed dowses
dozens dozing drafts drafty dragon drains drakes dramas draped draper drapes drawer drawls dreads
dreams dreamt dreamy dreary dredge drench dressy driers driest drifts drills drinks drivel driven
driver drives droned drones drools droops droopy drover droves drowns drowse drowsy drudge druids
drunks dryads dryers drying dubbed ducats ducked dueled dugout dulcet dulled duller dumber dumbly
dumped dunces dunked duping duplex duress during dusted duster duties duvets dwarfs dwells dyeing
dynamo eagles earful earned earner earths earthy earwig easels easier easily easing easter eaters
eatery eating ebbing echoed echoes eclair eczema eddied eddies edgier edging edible edicts edited
editor eerily efface effect effigy effort egging eggnog egoism egoist egress egrets eiders eighth
eights eighty either ejects elands elapse elated elates elbows elders eldest elects eleven elicit
elided elides elites elixir eloped elopes eluded eludes emails embalm embark embeds embers emblem
embody emboss embryo emerge emetic emoted emotes empire employ enable enacts enamel encamp encase
encode encore endear ending endive endows endure energy engage engine engulf enigma enjoin enjoys
enlist enmesh enmity enough enrage enrich enroll ensign ensued ensues ensure entail enters entice
entire entity entomb entrap entree envied envies envoys enzyme epochs equals equate equine equips
equity erased eraser erases erects ermine eroded erodes errand errant errata erring errors ersatz
erupts escape eschew escort escrow essays estate esteem esters etched etcher ethane ethers ethics
ethnic etudes eulogy eureka evaded evades evened evenly events evicts evince evoked evokes evolve
exacts exalts exceed excels except excess excise excite excuse exempt exerts exhale exhort exhume
exiled exiles exists exited exodus exotic expand expect expels expend expert expire export expose
extant extend extent extols extort extras exuded exudes exults eyeful eyeing eyelet eyelid eyries
fables fabric facade facets facial facile facing factor fading failed faints fairer fairly faiths
faking falcon fallen fallow falser falter family famine faming famish famous fandom fanned farces
faring farmed farmer fasted fasten faster father fathom fatten fatter faucet faults faulty faunas
favors favour fawned faxing fazing fealty feared feasts fedora feeble feebly feeder feeler feigns
feints feisty feline felled fellow felons felony female fenced fencer fences fended fender fennel
ferret ferric fervor fescue fester feting fetter fettle feudal fevers fewest fiance fiasco fibbed
fibers fibres fickle fiddle fiddly fidget fields fiends fierce fiesta fifths fights figure filets
filial filing filled filler fillet fillip filmed filter filthy finale finals finder finely finery
finest finger finial fining finish finite fiords firing firmed firmer firmly firsts fiscal fished
fisher fishes fitful fitted fitter fixers fixing fizzed fizzes fizzle fjords flabby flagon flails
flairs flaked flakes flamed flames flanks flared flares flashy flasks flatly flaunt flavor flawed
flaxen flecks fledge fleece fleecy fleets fleshy flexed flexes flicks fliers flight flimsy flinch
flings flints flinty flirts floats flocks floods floors floppy floral floras floret florid florin
flours floury flouts flowed flower fluent fluffs fluffy fluids flukes flumes flunks flurry flutes
flyers foamed fodder fogged foible foiled foists folded folder folios follow foment fonder fondle
fondly fondue fooled footed footer forage forays forbid forced forces forded forego forest forged
forger forges forget forgot forked formal format formed former fortes forums fossil foster fought
fouled fouler founds founts fourth foyers fracas framed frames frauds frayed freaks freely freest
freeze frenzy fresco friars friary fridge friend frieze fright frigid frills frilly fringe frisks
frisky frizzy frocks frolic fronds fronts frosts frosty froths frothy frowns frozen frugal fruits
fruity frying fudges fueled fulfil fuller fumble fuming funded fungal fungus funnel furies furled
furrow fusing fusion fussed fusses futile future gabbed gables gadfly gadget gaffer gagged gaggle
gaiety gained gainer gaiter galaxy galena galled galley gallon gallop galore gambit gamble gambol
gamely gamers gamete gaming gamuts gander ganged gannet gantry gaping garage garble garden gargle
garish garlic garner garnet garret garter gashed gashes gasket gasped gassed gather gating gauche
gauged gauges gauzes gawked gazing geared geckos geisha gelato gelled gender genial genies genius
genome genres gentle gently gentry gerbil gerund geyser ghosts ghouls giants gibbon giblet gifted
giggle gilded gimlet ginger girded girder girdle girths givers giving glades gladly glance glands
glared glares glassy glazed glazes gleams gleans glided glider glides glints glitch gloats global
globes glooms gloomy glossy gloved gloves glowed glower gluing gluten glyphs gnarly gnawed gnomes
goaded goalie goatee gobble goblet goblin goggle goings golden golfed golfer goners goodly goofed
gopher gorged gorges goring gospel gossip gotten gouged gouges gourds govern graced graces graded
grader grades grafts grails grains grainy grange granny grants grapes graphs grasps grassy grated
grater grates gratis gravel graver graves grayer grazed grazes grease greasy grebes greedy greens
greets greyer griefs grieve grille grills grimly grinds griped gripes grisly gritty groans grocer
groggy groins grooms groove groovy groped gropes grotto grouch ground groups grouse grouts grovel
groves grower growls growth grubby grudge grumpy grunge grunts guards guavas guests guffaw guided
guides guilds guilty guinea guises guitar gullet gulped gunned gunner gurgle gushed gusher gushes
gusset gusted gutted gutter guzzle gypsum gyrate habits hacked hacker hackle haggis haggle hailed
hairdo hallow halted halter halved halves hamlet hammer hamper handed handle hangar hanger hanker
happen harass harbor harden harder hardly harems haring harked harmed harped harrow hashed hashes
hassle hasten hatbox haters hating hatred hatter hauled hauler haunch haunts havens having hawked
hawser hazard hazels hazier hazing headed header healed healer health heaped hearer hearse hearth
hearts hearty heated heater heaths heaved heaven heaves heckle hectic hector hedged hedges heeded
heeled hefted heifer height heists helium hellos helmet helped helper hemmed herald herbal herded
herder hereby herein heresy hermit hernia heroes heroic herons hewing hexing hiatus hiccup hidden
hiding higher highly hijack hikers hiking hinder hinged hinges hinted hippie hippos hirers hiring
hissed hisses hither hitter hoards hoarse hoaxed hoaxes hobble hockey hoeing hogged hoists holder
holier holing holler hollow homage homely homers homily homing honest honeys honing honked honors
honour hooded hoodie hoofed hooked hooray hooted hooter hooves hoping hopped hopper hordes horned
hornet horrid horror horses hosing hosted hostel hotbed hotels hotter hounds hourly housed houses
hovels hovers howled hubbub hubris huddle huffed hugely hugest hugged humane humans humble humbly
humbug hummed hummus humors humour hunger hungry hunker hunted hunter hurdle hurled hurrah hurray
hurtle hushed hushes hustle hybrid hydras hyenas hymnal hyphen hyping iambic ibises icebox icecap
icicle iciest icings iconic ideals idiocy idioms idiots idlers idlest idling idylls igloos ignite
ignore iguana imaged images imbibe immune impact impair impala impale impart impede impels impend
impish import impose impure impute inborn inbred inched inches incise incite income incurs indeed
indent indict indigo indoor induce induct infamy infant infect infers infest infirm inflow influx
inform infuse ingest ingots inhale inject injure injury inking inkpot inlaid inland inlays inlets
inline inmate inmost innate inning inputs inroad insane inseam insect insert insets inside insist
insole instep insult insure intact intake intend intent intern inters intone intros intuit inured
inures invade invent invert invest invite invoke inward iodide iodine ionize irises irking ironed
ironic island islets isobar isomer issued issues italic itched itches itself jabbed jabber jackal
jacked jacket jagged jaguar jailed jailer jalopy jammed jangle jargon jarred jasper jaunts jaunty
jawing jeered jerked jersey jested jester jetsam jetted jewels jibing jigged jiggle jigsaw jilted
jingle jinxed jinxes jitter jiving jockey jogged jogger joined joiner joints joists jokers joking
jolted jostle jotted jotter joules jousts jovial joyful joyous judged judges juggle juiced juicer
juices jumble jumped jumper jungle junior junked junket juntas juries jurist jurors justly jutted
karate karats kayaks kebabs keeled keener keenly keeper kelvin kennel kernel kettle keying keypad
kicked kicker kidded kidnap kidney killed killer kimono kinder kindle kindly kingly kiosks kipper
kissed kisses kitbag kitten knacks knaves kneads kneels knells knifed knifes knight knives knobby
knocks knolls knotty koalas kosher kraken labels labors lacing lacked lackey lactic lacuna ladder
laddie ladies ladled ladles lagers lagged lagoon lairds lambda lamely lament lamest laming lanced
lancer lances lancet landed lander lapdog lapels lapped lapsed lapses laptop larded larder larger
largos lariat larvae larval larynx lasers lashed lashes lasses lassie lassos lasted lastly lately
latent latest lather lathes latter lattes lauded laughs launch laurel lavish lawful lawman lawyer
layers laying layman layoff layout lazier lazily lazing leaden leader league leaked leaned leaner
leaped learns learnt leased leases leaven leaves lecher ledger ledges leered leeway legacy legate
legato legend legion legume lemons lemurs lender length lenses lentil lepers lesion lessee lessen
lesser lesson lessor lethal letter levees levels levers levied levies lewdly liable liaise libels
lichen licked lieges lifers lifted lights likely likens liking lilacs lilies lilted limber limits
limped limpet limpid limply linden lineal linear linens liners lineup linger lining linked linker
linnet lintel lipase lipids liquid liquor lisped listed listen lister litany liters lither litmus
litres litter little lively livers livery living lizard llamas loaded loader loafed loafer loaned
loaner loathe loaves lobbed locale locals locate loches locked locker locket locust lodged lodger
lodges lofted logged logger loiter lolled lonely loners longed longer loofah looked loomed looped
loosed loosen looser looses looted looter loping lopped lordly losers losing losses lotion louder
loudly lounge louver lovely lovers loving lowers lowest lowing lugged lugger lulled lumbar lumber
lumens lumped lunacy lunged lunges lupine lupins luring lurked lurker lusher lusted luster lustre
luxury lyceum lyrics macaws macros madame madams madcap madden madder madman madras maggot magnet
magnum magpie maiden mailed mailer maimed mainly majors makers makeup making malady malice malign
mallet mallow mambas mammal manage manger mangle mangos maniac manias manned manner manors manses
mantas mantel mantis mantle mantra manual manure maples mapped maraca maraud marble margin marina
marine marked marker market marlin marmot maroon marred marrow marshy marten martin martyr marvel
mascot masers mashed masher mashes masked masons masque massed masses master mastic mating matrix
matron matter mattes mature mauled maxims mayday mayfly mayhem mayors meadow meager meagre meaner
meanie measly medals meddle medial median medics medium medley medusa meeker meekly melded melees
mellow melody melons melted member memoir memory menace menage mended mender menial mental mentor
meowed merely merest merged merger merges merino merits merlin merman meshed meshes messed messes
metals meteor meters method meting metres metric metros mettle mewing miasma micron midair midday
midden middle midges midway mighty milder mildew mildly milers milieu milked milled miller millet
mimics miming minced mincer minces minded minder miners mingle mining minion minnow minors minted
minuet minute mirage miring mirror miscue misers misery misfit mishap mislay misled missal missed
misses misted mister misuse miters mitres mitten mixers mixing mizzen moaned mobbed mobile mocked
mocker models modems modern modest modify modish module moguls mohair moiety molars molded molted
molten moment monger monies monkey months mooing moored mopeds moping mopped morale morals morass
morbid morels morgue morons morose morphs morrow morsel mortal mortar mosaic mosque mosses mostly
motels motets mother motifs motile motion motive motley motors mottle moults mounds mounts mourns
mouser mousse mouths movers movies moving mowers mowing mucked mucous muddle muesli muffed muffin
muffle mugged mugger mulish mulled mullet mumble murals murder murmur muscle museum musing musket
muslin mussel muster mutant mutate mutely muting mutiny mutter mutton mutual muzzle myopia myopic
myriad myrtle myself mystic nabbed nachos nadirs nagged nailed namely naming napkin napped narrow
nation native natter nature naught nausea navels navies nearby neared nearer nearly neater neatly
nebula nectar needed needle negate neighs nephew nerves nested nestle nether netted nettle neural
neuron neuter newbie newest nibble nicely nicest nicety niches nicked nickel nieces niggle nights
nimble nimbly nimbus ninety ninjas ninths nipped nipper nitric nitwit nobler nobles nobody nodded
noggin noises nomads noodle nooses normal nosier
nosing notary notate notice notify noting notion nougat
nought novels novice nozzle nuance nuclei nudged nudges nudity nugget number nursed nurses nutmeg
nuzzle nylons nymphs oafish obeyed object oblate oblige oblong oboist obsess obtain obtuse occult
occupy occurs oceans ocelot ochres octane octave
octets ocular oddest oddity odious odours offend offers
office offset ogling oilcan oilers oilier oiling
oldest oldies olives omelet onions online onrush onsets
onside onward oodles oozing opaque opened opener openly operas opiate opined opines oppose optics
opting option oracle orally orange orated orates orator orbits orchid ordain ordeal orders organs
orient origin oriole ornate ornery orphan osiers osprey ostler others otters ounces ousted ouster
outage outbid outcry outdid outers outfit outfox outing outlaw outlay outlet output outran outrun
outset outwit overdo owlets owlish owners owning oxides oxygen oyster pacers pacify pacing packed
packer packet padded paddle padres paeans paella pagans pagers paging pagoda pained paints paired
palace palate palest paling palled pallet pallid pallor palmed paltry pampas pamper pandas pander
panels panics panned panted pantry papacy papaya papers papery parade parcel pardon parent pariah
paring parish parity parkas parked parlay parley parlor parody parole parrot parsec parsed parser
parses parson parted partly passed passer passes pastas pasted pastel pastes pastor pastry patchy
patent pathos patina patios patois patrol patron patted patter paunch pauper paused pauses paving
pawing pawned payees payers paying payoff payout peahen peaked pealed peanut pearls pearly pebble
pecans pecked pectin pedals pedant peddle pedlar peeing peeked peeled peeler peeped peeper peered
peeved peeves pegged pellet pelted pelvic pelvis pencil penned penpal penury people pepped pepper
perils period perish perked permed permit person pertly peruse pester pestle petals peters petite
petrel petrol petted pewter phased phases phlegm phloem phobia phobic phoned phones phoney phonic
photon photos phrase physic pianos piazza pickax picked picker picket pickle pickup picnic pidgin
pieced pieces pierce piffle pigeon piglet pigpen pigsty pilfer piling pillar pillow pilots pimple
pincer pineal pinged pining pinion pinkie pinned pintos pipers piping piqued piques piracy pirate
pistil pistol piston pitied pities pitted pivots pixels pixies pizzas placed places placid plague
plaice plaids plains plaint plaits planar planed planer planes planet planks plants plaque plasma
plated platen plates played player plazas pleads please pleats pledge plenty pliant pliers plight
plinth plough plover plowed plucks plucky plumbs plumes plunge plural plushy plying pocket podium
poetic poetry points pointy poised poises poison pokers poking police policy polish polite polkas
polled pollen polyps pomade pommel pompom poncho ponder ponies poodle pooled poorer poorly poplar
poplin popped popper poring porous portal ported porter portly posers poseur posher posies posing
posits posses possum postal posted poster potash potato potent potion potted potter pounce pounds
poured pouted powder powers praise prance pranks prated prates prawns prayed prayer preach precis
preens prefab prefer prefix prepay preset presto pretty preyed priced prices pricks prided prides
priest primal primed primer primes primly prince prints priors priory prisms prison prized prizes
probed probes profit promos prompt prongs pronto
proofs propel proper proton proved proven proves prowls
prudes pruned prunes prying psalms pseudo psyche public pucker puddle pueblo puffed puffer puffin
pulled pulley pulped pulpit pulsar pulsed pulses pumice pummel pumped pundit punish punned punnet
punted punter pupils puppet pureed purees purely purest purged purges purify purist purity purled
purple purred pursed purser purses pursue purvey pushed pusher pushes putrid putted putter puzzle
pylons python quacks quails quaint quaked quakes quarks quarry quarts quartz quasar quaver queasy
queens quells quench quests queued queues quiche quiets quills quilts quince quinoa quirks quirky
quiver quoits quorum quotas quoted quotes rabbis rabbit rabble rabies raceme racers racial racily
racing racism racist racked racket radars radial radian radios radish radium radius raffia raffle
rafter ragged raging raglan ragout raided raider railed rained raised raises raisin raking rakish
ramble rammed ramped ramrod rancid rancor random ranged ranger ranges ranked ranker rankle ransom
ranted ranter rapids rapier rapped rapper raptor rarefy rarely rarest raring rarity rascal rasher
rashes rashly rasped raster raters rather ratify rating ration ratios rattan ratted rattle ravage
ravens ravine raving ravish rawest razing razors reacts reader really realms realty reamed reamer
reaped reaper reared rearms reason rebate rebels reboot reborn rebuff rebuke rebuts recall recant
recaps recast recede recent recess recipe recite reckon recode recoil recopy record recoup rector
recurs redact redden redder redeem redial redoes redone redraw reduce reefer reeked reeled refers
refill refine refits reflex reflux reform refuel refuge refund refuse refute regain regale regals
regard regent reggae regime region regret regrow rehash reheat rehire reigns reined reject rejoin
relate relays relent relics relied relief relies relish relive reload remade remain remake remand
remark remedy remind remiss remits remote remove rename render renege renews rennet renown rental
rented renter reopen repack repaid repair repast repays repeal repeat repels repent replay report
repose repost repute reread reruns resale rescue reseal reseat resell resend resent resets reside
resign resins resist resits resize resold resole resort rested result resume retail retain retake
retell retest retied reties retina retire retold retook retool retort retune return retype reused
reuses revamp reveal revels reverb revere revert review revile revise revive revoke revolt revved
reward rewind rewire reword rework rhesus rhinos rhymed rhymes rhythm ribald ribbed ribbon richer
riches richly ridden riddle riders ridges riding riffle rifled rifles rigged rigger rights rigors
rigour riling rimmed ringed ringer rinsed rinses rioted rioter ripens ripest ripped ripple risers
rising risked risque ritual rivals rivers rivets roadie roamed roamer roared roasts robbed robber
robing robins robots robust rocked rocker rocket rococo rodent rodeos rogues roiled rolled roller
romped romper roofed roofer rookie roomed roosts rooted roping rosary rosier rosins roster rotary
rotate rotors rotted rotten rotter rotund rouble rouges rounds roused rouses routed router routes
rovers roving rowans rowers rowing royals rubbed rubber rubble rubies rubric ruckus rudder rudely
rudest rueful ruffle rugged ruined rulers ruling rumbas rumble rumors rumour rumple rumpus runner
runoff runway rupees rushed rushes russet rusted
rustic rustle sabers sables sabres sachet sacked sacred
sadden sadder saddle sadism sadist safari safely safest safety sagely sagged sailed sailor saints
salads salami salary saline saliva sallow salmon salons saloon salsas salted salter salute salved
salver salves salvos sambas sampan sample sandal sanded sander sanely sanest sanity sapped sarong
sashes sateen sating satins satire satyrs saucer sauces saunas sautes savage savant savers saving
savior savors savory savour sawing sawyer saying scalar scalds scaled scales scalps scampi scamps
scanty scarab scarce scared scares scarfs scathe scenes scenic scents schema scheme schism school
scions scoffs scolds sconce scones scoops scoots scoped scopes scorch scored scorer scores scorns
scotch scours scouts scowls scrape scraps scrawl scream screed screen screes screws scribe scrimp
script scroll scrubs scruff scuffs sculls sculpt scurry scurvy scythe seabed sealed sealer seaman
seamed seamen seance search seared season seated seaway secant secede second secret sector secure
sedans sedate sedges seduce seeded seeder seeing seeker seemed seeped seesaw seethe seines seized
seizes seldom select selfie seller selves senate sender senile senior sensed senses sensor sentry
sepals sepsis septet septic sequel sequin seraph serene serial series serifs sermon serous serums
serval served server serves servos sesame settee setter settle setups sevens severe severs sewage
sewers sewing sextet sexton shabby shacks shaded shades shadow shafts shaggy shaken shaker shakes
shales shaman shamed shames shandy shanks shanty shaped shaper shapes shards shared sharer shares
sharks sharps shaved shaven shaver shaves shawls shears sheath sheave sheens sheets sheiks shekel
shells shelve sherpa sherry shield shiest shifts shifty shimmy shined shiner shines shires shirks
shirts shiver shoals shocks shoddy shooed shoots shored shores shorts should shouts shoved shovel
shoves showed shower shrank shreds shrewd shrews shriek shrift shrike shrill shrimp shrine shrink
shroud shrubs shrugs shrunk sicken sicker sickle sickly siding sidled sidles sieges sienna sierra
siesta sieved sieves sifted sifter sighed sights signal signed signer signet silage silent silica
silken silver simian simile simmer simper simple simply sinews sinewy sinful singed singer singes
single singly sinker sinned sinner siphon sipped sirens siring sister sitars sitcom siting sitter
sixths sizing sizzle skated skater skates skeins sketch skewed skewer skiers skiffs skiing skills
skimps skimpy skinny skirts skivvy skulks skulls skunks slacks slaked slakes slalom slants slated
slater slates slaved slaver slaves slayer sleaze sleazy sledge sleeps sleepy sleets sleety sleeve
sleigh sleuth sliced slicer slices slicks slider slides sliest slight slimes slings slinks slinky
slogan sloops sloped slopes sloppy sloths slouch slough sloven slowed slower slowly sludge sluice
slumps slurps slurry slushy smacks smarmy smarts smears smells smelly smelts smiled smiles smiley
smirks smites smiths smithy smocks smoked smoker smokes smooch smooth smudge smugly snacks snails
snaked snakes snappy snared snares snarls snatch snazzy sneaks sneaky sneers sneeze sniffs sniped
sniper snipes snippy snitch snivel snoops snooty snooze snored snorer snores snorts snouts snowed
snuffs snugly soaked soaped soared sobbed sobers soccer social socket sodden sodium soften softer
softie softly soiled soiree solace solder solely solemn solids soling solute solved solver solves
somber sombre sonars sonata sonnet sooner soothe sopped sorbet sordid sorely sorest sorrel sorrow
sorted sorter sortie sought sounds source soured sourer sourly sowers sowing spaced spacer spaces
spades spanks spared sparer spares sparks sparse spasms spates spawns speaks spears specie specks
speech speeds speedy spells spends spewed sphere sphinx spiced spices spider spiels spigot spiked
spikes spills spinal spines spinet spiral spires spirit spited spites splash splats splays spleen
splice spline splint splits spoils spoilt spoken spokes sponge spongy spoofs spooks spooky spools
spoons spores sports sporty spotty spouse spouts sprain sprang sprats sprawl sprays spread sprees
sprigs spring sprint sprite sprout spruce sprung spryly spurns spurts spying squads squall square
squash squats squawk squeak squeal squids squint squire squirm squirt squish stable stably stacks
staffs staged stages stains stairs staked stakes staled staler stales stalks stalls stamen stamps
stance stanch stands stanza staple starch stared stares starry starts starve stasis stated states
static stator statue status staved staves stayed steads steady steaks steals steams steamy steeds
steels steely steeps steers steins steles stench stents steppe stereo sterns sterol stewed sticks
sticky stifle stigma stiles stills stilts stings stingy stinks stinky stints stitch stoats stocks
stocky stodgy stoics stoked stoker stokes stolen stoles stolid stomps stoned stoner stones stooge
stools stoops stored stores storks storms stormy stouts stoves stowed strafe strain strait strand
straps strata straws strays streak stream street stress strewn strews strict stride strife strike
string stripe strips stripy strive strobe strode stroke stroll strong strove struck strums strung
struts stubby stucco studio stuffs stuffy stumps stumpy stunts stupid stupor sturdy styled styles
stylus stymie subbed subdue sublet submit subpar subset subtle subtly suburb subway succor sucked
sucker suckle sudden suedes suffer suffix sugars sugary suited suites suitor sulfur sulked sullen
sultan sultry summed summer summit summon sunbed sundae sunder sundry sunken sunlit sunned sunset
suntan superb supine supped supper supple supply surely surest surety surfed surfer surged surges
surtax survey suture svelte swamps swampy swanky swarms swatch swathe swaths swayed swears
sweats sweaty sweeps sweets swells swerve swifts swills swings swiped swipes swirls switch swivel
swoons swoops swords sylvan symbol synced synods syntax syrups syrupy system tabled tables tablet
taboos tacked tackle tactic tagged tailed tailor taints takers taking talcum talent talked talker
taller tallow talons tamale tamely tamers tamest taming tamped tamper tandem tangle tangos tanked
tanker tanned tanner tannin tapers taping tapirs tapped tappet target tariff tarmac tarots tarpon
tarred tarsal tartan tartar tarter tartly tasers tasked tassel tasted taster tastes taters tatter
tattle tattoo taught taunts tauten tauter tautly tavern tawdry taxied taxing teacup teamed teapot
teased teasel teaser teases techno tedium teeing teemed teeter teethe teller temper temple tempos
tempts tenant tended tender tendon tenets tenner tennis tenons tenors tenpin tensed tenser tenses
tensor tenths tenure tepees termed terror terser tested tester tetchy tether texted thanks thatch
thawed thefts theirs theism theist themed themes thence theory theses thesis thieve thighs things
thinks thinly thirds thirst thirty thongs thorax thorns thorny though thrall thrash thread threat
threes thresh thrice thrift thrill thrive throat throbs throes throne throng thrown throws thrush
thrust thumbs thumps thwack thwart tiaras tibias ticked ticker ticket tickle tidbit tidied tidier
tidies tidily tiding tigers tildes tilers tiling tilled tiller tilted timber timbre timely timers
timing tinder tinged tinges tingle tingly tinier tinker tinkle tinned tinsel tinted tipped tipper
tipple tiptoe tirade tiring tissue titans tithed tithes titled titles titter toasts toasty tocsin
toddle toecap toeing toffee toggle toiled toiler toilet tokens tolled tomato tomboy tomcat toners
tongue tonics toning tonnes tonsil tooled tooted toothy topics topped topper topple torpid torpor
torque torrid torsos tortes tossed tosses totals totems toting totter toucan touche touchy toupee
toured tourer tousle touted toward towels towers towing toxins toying traced tracer traces tracks
tracts traded trader trades tragic trails trains traits tramps trance trashy trauma travel trawls
treads treats treaty treble tremor trench trends trendy triads triage trials tribal tribes tricks
tricky tricot trifle trilby trills tripes triple tripod triton trivet trivia troika trolls troops
tropes trophy tropic trough troupe trouts troves trowel truant truces trucks trudge truest truism
trumps trunks trusts trusty truths trying tryout trysts tubers tubing tucked tucker tugged tulips
tumble tumors tumult tundra tuners tuneup tunics tuning tunnel turban turbid turbot tureen turgid
turkey turned turner turnip turret turtle tusker tussle tutors tuxedo twangs tweaks tweeds tweets
twelve twenty twined twines twinge twirls twists twitch tycoon typify typing typist tyrant udders
uglier ulcers umlaut umpire unable unbend unbent unbind unbolt unborn unclad uncles unclip uncoil
uncool uncork uncurl undead undies undoes undone unduly unease uneasy uneven unfair unfold unfurl
unhand unholy unhook unhurt unions unique unisex unison united unites unjust unkind unlace unless
unlike unload unlock unmade unmask unpack unpaid unpick unpins unplug unread unreal unrest unripe
unroll unruly unsafe unsaid unseal unseat unseen unsent unsold unsung unsure untidy untied unties
untold untrue unused unveil unwary unwell unwind unwise unworn unwrap unzips upbeat update upends
upheld uphill uphold upkeep upland uplift upload uppity uproar uproot upsets upshot upside uptake
uptown upturn upward upwind urbane urchin urgent urging ursine usable usages useful ushers usurps
utmost utopia utters vacant vacate vacuum vagary vainer vainly valets valise valley valued values
valves vandal vanish vanity vapors vapour varied varies varlet vassal vaster vastly vaults vector
veered vegans veggie veiled vellum velour velvet vended vendor veneer venial venoms venous vented
venues verbal verged verger verges verify verily verity vermin vernal verses versus vertex vessel
vestal vested vestry vetoed vetoes vetted vexing viable vicars victim victor videos viewed viewer
vigils vigour viking vilest villas vinyls violas violet violin vipers virgin virile virtue visage
viscid vision visits visors vistas visual vivify vizier vocals vodkas voiced voices voided volley
volume voodoo vortex votary voters voting votive vowels vowing voyage vulgar wadded waddle waders
wading wafers waffle wafted wagers wagged waggle waging wagons wailed waists waited waiter waived
waiver waives waking walked walker walled wallet wallop wallow walnut walrus wander wangle waning
wanted wanton wapiti warble warded warden warder warier warily warmed warmer warmly warmth warned
warped warred warren washed washer washes wasted waster wastes waters watery wattle wavers wavier
waving waxing weaken weaker weakly wealth weaned weapon wearer weasel weaved weaver weaves webbed
wedded wedged wedges weeded weekly weevil weighs weight weirdo welded welder welled welter wended
wetted wetter whacks whaler whales wharfs wheats wheels wheeze wheezy whelks whelps whence whiffs
whilst whined whiner whines whinny whirls whisks whisky whiten whiter whites wholes wholly whoops
whoosh whorls wicked wicker wicket widely widens widest widget widows widths wields wiener wiggle
wiggly wigwam wilder wildly wilful wilier willed willow wilted wimple winced winces winded winder
window windup winery winged winger winked winkle
winner winnow winter wintry wipers wiping wirier wiring
wisdom wisely wisest wished wishes withal wither within wizard wobble wobbly woeful wolves wombat
wonder wooded wooden woofer wooing woolen woolly worded worked worker worlds wormed worsen worthy
wounds wraith wrasse wreath wrecks wrench wrests wretch wright wrings wrists writer writes writhe
wrongs yachts yanked yapped yarrow yawing yawned yearly yearns yeasts yeasty yelled yellow yelped
yeoman yields yipped yodels yogurt yokels yoking yonder youths zander zapped zealot zebras zenith
zephyr zeroed zeroes zigzag zinnia zipped zipper zircon zither zodiac zombie zoning zoomed
