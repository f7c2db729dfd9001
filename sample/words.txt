# A small list to try the command with. The ratings are rough: 90 for everyday words, 60 to 80 for
# plurals and less common words, and 40 for words that are mostly met in crosswords.
ABATE;70
ABET;70
ABIDE;70
ABLE;90
ABODE;70
ABOUT;90
ABOVE;90
ACE;90
ACED;70
ACES;80
ACHE;90
ACHED;70
ACHES;80
ACID;90
ACORN;90
ACRE;90
ACRES;80
ACT;90
ACTED;70
ACTOR;90
ACTS;80
ADAGE;70
ADAPT;70
ADD;90
ADDED;70
ADEPT;70
ADIT;40
ADMIT;70
ADO;70
ADOPT;70
ADORE;90
ADORN;70
ADULT;90
AERIE;40
AERY;40
AFT;70
AFTER;90
AGAIN;90
AGAR;40
AGE;90
AGED;90
AGENT;90
AGES;80
AGHA;40
AGILE;70
AGO;90
AGORA;40
AGREE;90
AHA;70
AHEAD;90
AHOY;70
AID;90
AIDE;70
AIDED;70
AIDS;80
AIM;90
AIMED;70
AIMS;80
AIR;90
AIRED;70
AISLE;90
AJAR;70
AKIN;70
ALAE;40
ALAR;40
ALARM;90
ALAS;70
ALATE;40
ALB;40
ALE;90
ALEE;40
ALERT;90
ALES;80
ALIAS;70
ALIEN;70
ALIKE;90
ALIVE;90
ALL;90
ALLOW;90
ALLY;70
ALMS;70
ALOE;70
ALOFT;70
ALOHA;70
ALONE;90
ALONG;90
ALOUD;90
ALP;70
ALSO;90
ALTAR;90
ALTER;70
ALTO;70
AMAH;40
AMASS;70
AMBER;90
AMEN;70
AMEND;70
AMID;70
AMONG;90
AMP;70
AMPLE;90
AMUSE;70
ANA;40
AND;90
ANELE;40
ANENT;40
ANEW;70
ANGEL;90
ANGER;90
ANGLE;90
ANI;40
ANIL;40
ANILE;40
ANKLE;90
ANOA;40
ANON;40
ANSA;40
ANT;90
ANTA;40
ANTE;70
ANTS;80
ANY;90
APART;90
APE;90
APES;80
APEX;70
APPLE;90
APRON;90
APSE;40
APT;90
AQUA;70
ARA;40
ARBOR;70
ARC;90
ARCH;90
ARCS;80
ARDOR;70
ARE;90
AREA;90
AREAL;40
AREAS;80
ARENA;90
ARETE;40
ARGUE;90
ARIA;70
ARID;70
ARIL;40
ARISE;90
ARK;90
ARKS;80
ARM;90
ARMED;70
ARMS;80
ARMY;90
AROMA;90
AROSE;90
ARRAS;40
ARROW;90
ART;90
ARTS;80
ASEA;40
ASH;90
ASIDE;90
ASK;90
ASKED;70
ASKS;80
ASP;70
ASPEN;70
ASSET;90
ASTER;70
ATE;90
ATLAS;90
ATOM;90
ATOMS;80
ATONE;70
ATOP;70
ATTIC;90
AUNT;90
AUNTS;80
AURA;70
AUTO;90
AUTOS;80
AVERT;70
AVID;70
AVO;40
AVOID;90
AWAIT;70
AWAKE;90
AWARD;90
AWARE;90
AWAY;90
AWE;90
AWED;70
AWL;70
AXE;90
AXES;80
AXIS;70
AXLE;70
AYE;70
BAA;70
BABY;90
BACK;90
BACON;90
BAD;90
BADGE;90
BAG;90
BAGS;80
BAKE;90
BAKER;90
BAKES;80
BALD;90
BALE;70
BALL;90
BALLS;80
BAN;90
BAND;90
BANDS;80
BANK;90
BANS;80
BAR;90
BARD;70
BARE;90
BARK;90
BARN;90
BARS;80
BASE;90
BASIC;90
BASIN;90
BASS;70
BASTE;70
BAT;90
BATH;90
BATS;80
BAY;90
BAYS;80
BEACH;90
BEAD;90
BEADS;80
BEAK;90
BEAM;90
BEAMS;80
BEAN;90
BEANS;80
BEAR;90
BEARD;90
BEARS;80
BEAST;90
BEAT;90
BEATS;80
BEAU;70
BED;90
BEDS;80
BEE;90
BEEF;90
BEEN;90
BEER;90
BEES;80
BEET;90
BEETS;80
BEG;90
BEGIN;90
BEGS;80
BELL;90
BELLS;80
BELOW;90
BELT;90
BELTS;80
BENCH;90
BEND;90
BENT;90
BERET;70
BERRY;90
BESET;70
BEST;90
BET;90
BETS;80
BIB;90
BID;90
BIDS;80
BIG;90
BIKE;90
BILL;90
BIN;90
BINS;80
BIRD;90
BIRDS;80
BIRTH;90
BIT;90
BITE;90
BITES;80
BITS;80
BLACK;90
BLADE;90
BLAME;90
BLARE;70
BLEND;90
BLESS;90
BLOOM;90
BLOW;90
BLUE;90
BOA;70
BOAR;70
BOARD;90
BOAST;90
BOAT;90
BOATS;80
BOB;70
BODY;90
BOG;70
BOIL;90
BOLD;90
BOLT;90
BONE;90
BONES;80
BOO;70
BOOK;90
BOOT;90
BOOTS;80
BORE;90
BORN;90
BOSS;90
BOTH;90
BOW;90
BOWL;90
BOWS;80
BOX;90
BOY;90
BOYS;80
BRAG;70
BRAIN;90
BRAKE;90
BRAN;70
BRAT;70
BRAVE;90
BREAD;90
BREAK;90
BREW;70
BRICK;90
BRIDE;90
BRIM;70
BRING;90
BROOM;90
BROWN;90
BRUSH;90
BUD;90
BUDS;80
BUG;90
BUGS;80
BUN;90
BUNS;80
BURN;90
BUS;90
BUSH;90
BUSY;90
BUT;90
BUY;90
CAB;90
CABIN;90
CABLE;90
CABS;80
CAD;70
CADET;70
CAFE;90
CAGE;90
CAKE;90
CAKES;80
CALF;90
CALL;90
CALM;90
CAME;90
CAMEL;90
CAMP;90
CAN;90
CANDY;90
CANE;90
CANES;80
CANOE;90
CANS;80
CAP;90
CAPE;90
CAPER;70
CAPES;80
CAPS;80
CAR;90
CARAT;70
CARD;90
CARDS;80
CARE;90
CARED;70
CARES;80
CAROL;90
CARRY;90
CARS;80
CART;90
CARTS;80
CASE;90
CASES;80
CASH;90
CAST;90
CAT;90
CATCH;90
CATER;70
CATS;80
CAUSE;90
CAVE;90
CEASE;70
CEDAR;90
CELL;90
CELLO;70
CENT;90
CENTS;80
CHAIN;90
CHAIR;90
CHANT;70
CHAR;70
CHARM;90
CHART;90
CHASE;90
CHAT;90
CHEER;90
CHEF;90
CHESS;90
CHEST;90
CHILD;90
CHIME;70
CHIN;90
CHIP;90
CHORE;90
CHOW;70
CIDER;90
CITY;90
CLAD;70
CLAM;90
CLAN;70
CLAP;90
CLAW;90
CLAY;90
CLEAN;90
CLEAR;90
CLEAT;70
CLERK;90
CLIP;90
CLOCK;90
CLOD;70
CLOSE;90
CLOUD;90
CLUB;90
CLUE;90
COAL;90
COAST;90
COAT;90
COATS;80
COB;90
COCOA;90
COD;90
CODE;90
CODES;80
COG;70
COIN;90
COLA;70
COLD;90
COLOR;90
COLT;70
COMB;90
COME;90
COMET;90
CON;70
CONE;90
CONES;80
COO;70
COOK;90
COOL;90
COPE;90
COPY;90
CORAL;90
CORD;90
CORE;90
CORES;80
CORN;90
COST;90
COT;90
COTS;80
COUNT;90
COVE;70
COVER;90
COW;90
COWS;80
COY;70
COZY;90
CRAB;90
CRANE;90
CRATE;90
CRAVE;70
CREAM;90
CRED;70
CREDO;70
CREED;70
CREEP;70
CREPE;70
CREST;90
CREW;90
CRISP;90
CRONE;70
CROP;90
CROW;90
CROWN;90
CRY;90
CUB;90
CUBE;90
CUBS;80
CUD;70
CUE;90
CUES;80
CUP;90
CUPS;80
CURE;90
CURL;90
CUT;90
CUTE;90
CUTS;80
DAB;90
DAD;90
DADS;80
DAILY;90
DAIRY;90
DAISY;90
DALE;70
DAM;90
DAME;70
DAMS;80
DANCE;90
DARE;90
DARED;70
DARES;80
DARK;90
DARN;70
DART;90
DARTS;80
DASH;90
DATA;90
DATE;90
DATED;70
DATES;80
DAWN;90
DAY;90
DAYS;80
DEAL;90
DEALS;80
DEAR;90
DECK;90
DECOR;70
DEED;90
DEEDS;80
DEEM;70
DEEP;90
DEER;90
DELAY;90
DELI;70
DELTA;70
DEMO;70
DEN;90
DENS;80
DENSE;90
DENT;90
DENTS;80
DESK;90
DETER;70
DEW;90
DIAL;90
DIALS;80
DIARY;90
DICE;90
DID;90
DIE;90
DIET;90
DIETS;80
DIG;90
DIGS;80
DIM;90
DIME;90
DIMES;80
DIN;70
DINE;90
DINED;70
DINER;90
DINES;80
DIP;90
DIPS;80
DIRE;70
DIRT;90
DISH;90
DIVA;70
DIVE;90
DOCK;90
DOE;90
DOES;90
DOG;90
DOGS;80
DOLE;70
DOLL;90
DOME;90
DOMES;80
DON;70
DONE;90
DONOR;70
DOOR;90
DOORS;80
DOSE;90
DOSES;80
DOT;90
DOTE;70
DOTS;80
DOVE;90
DOWN;90
DRAB;70
DRAG;90
DRAIN;90
DRAMA;90
DRAPE;70
DRAW;90
DREAD;70
DREAM;90
DRESS;90
DREW;90
DRINK;90
DRIP;90
DRIVE;90
DRONE;70
DROP;90
DRUM;90
DRY;90
DUAL;70
DUB;70
DUCK;90
DUD;70
DUE;90
DUEL;70
DUES;80
DUET;70
DUG;90
DULL;90
DUNE;90
DUNES;80
DUO;70
DUSK;90
DUST;90
DUTY;90
DYE;90
DYED;70
DYES;80
EACH;90
EAGER;90
EAGLE;90
EAR;90
EARL;70
EARLY;90
EARN;90
EARNS;80
EARS;80
EARTH;90
EASE;90
EASED;70
EASEL;90
EASES;80
EAST;90
EASY;90
EAT;90
EATEN;90
EATS;80
EBB;70
ECHO;90
ECRU;40
EDDO;40
EDGE;90
EDGES;80
EDIT;90
EDITS;80
EEL;90
EELS;80
EERIE;70
EGAD;40
EGG;90
EGGS;80
EGO;90
EGOS;80
EGRET;70
EIGHT;90
EKE;70
ELA;40
ELAN;40
ELAND;40
ELATE;70
ELBOW;90
ELDER;90
ELECT;90
ELF;90
ELITE;70
ELK;90
ELKS;80
ELL;40
ELM;90
ELMS;80
ELOPE;70
ELSE;90
ELUDE;70
EMBER;70
EMIR;40
EMIT;70
EMOTE;70
EMPTY;90
EMS;40
EMU;70
ENACT;70
ENATE;40
END;90
ENDED;70
ENDS;80
ENJOY;90
ENS;40
ENSUE;70
ENTER;90
ENTRY;70
ENURE;40
ENVY;90
EON;70
EPEE;40
EPIC;70
EPOS;40
EQUAL;90
ERA;90
ERAS;80
ERASE;90
ERE;40
ERECT;70
ERG;40
ERN;40
ERNE;40
ERODE;70
EROSE;40
ERR;70
ERROR;90
ERS;40
ERST;40
ESNE;40
ESSAY;90
ESSE;40
ESTER;40
ETA;40
ETCH;70
ETHER;70
ETUI;40
EVADE;70
EVE;90
EVEN;90
EVENT;90
EVER;90
EVERY;90
EVIL;90
EWE;90
EWER;40
EWES;80
EXAM;90
EXIT;90
EXTRA;90
EYE;90
EYED;70
EYES;80
FABLE;90
FACE;90
FACES;80
FACT;90
FAD;70
FADE;90
FAIL;90
FAIR;90
FALL;90
FAME;90
FAN;90
FANS;80
FAR;90
FARE;90
FARES;80
FARM;90
FAST;90
FAT;90
FATE;90
FEAR;90
FEARS;80
FEAST;90
FEAT;70
FED;90
FEE;90
FEED;90
FEEL;90
FEES;80
FEET;90
FELL;90
FELT;90
FENCE;90
FERN;90
FEUD;70
FEW;90
FEZ;70
FIB;70
FIELD;90
FIG;90
FIGS;80
FILE;90
FILL;90
FILM;90
FIN;90
FIND;90
FINE;90
FINS;80
FIR;90
FIRE;90
FIRES;80
FIRM;90
FIRST;90
FISH;90
FIT;90
FITS;80
FIVE;90
FIX;90
FLAG;90
FLAME;90
FLAT;90
FLEA;90
FLEE;70
FLOAT;90
FLOOR;90
FLOP;70
FLOUR;90
FLOW;90
FLU;90
FLUTE;90
FLY;90
FOAL;70
FOAM;90
FOE;90
FOES;80
FOG;90
FOIL;70
FOLD;90
FOLK;90
FOND;90
FOOD;90
FOOL;90
FOOT;90
FOR;90
FORE;70
FORK;90
FORM;90
FORT;90
FOUR;90
FOX;90
FRAME;90
FREE;90
FRESH;90
FRET;70
FRO;70
FROG;90
FROM;90
FROST;90
FRUIT;90
FRY;90
FUEL;90
FULL;90
FUN;90
FUR;90
GAB;70
GAG;70
GAIN;90
GAIT;70
GAL;70
GALA;70
GALE;70
GAME;90
GAMES;80
GAP;90
GAPS;80
GAS;90
GATE;90
GATES;80
GAVE;90
GAZE;70
GEAR;90
GEARS;80
GEE;70
GEL;90
GEM;90
GEMS;80
GENE;70
GENRE;70
GERM;70
GET;90
GETS;80
GIANT;90
GIFT;90
GIG;70
GIN;70
GIRL;90
GIVE;90
GLAD;90
GLARE;70
GLASS;90
GLEAM;70
GLEAN;70
GLEE;70
GLOBE;90
GLOVE;90
GLOW;90
GLUE;90
GNAT;70
GNU;70
GOAL;90
GOAT;90
GOLD;90
GOLF;90
GONE;90
GOOD;90
GOT;90
GOWN;90
GRAB;90
GRACE;90
GRADE;90
GRAIN;90
GRAND;90
GRAPE;90
GRASS;90
GRATE;70
GRAY;90
GREAT;90
GREEN;90
GREET;90
GREW;90
GRID;70
GRIN;90
GRIP;90
GROW;90
GUEST;90
GUM;90
GUT;90
GUY;90
HABIT;90
HAD;90
HAG;70
HAIL;90
HAIR;90
HALE;70
HALF;90
HALL;90
HALO;90
HALT;70
HAM;90
HAMS;80
HAND;90
HANG;90
HAPPY;90
HARD;90
HARE;90
HARES;80
HARM;90
HARP;90
HAS;90
HASTE;90
HAT;90
HATE;90
HATS;80
HAVE;90
HAVEN;70
HAWK;90
HAY;90
HAZE;70
HEAD;90
HEADS;80
HEAL;90
HEALS;80
HEAP;90
HEAR;90
HEARS;80
HEART;90
HEAT;90
HEATS;80
HEED;70
HEEL;90
HEELS;80
HEIR;70
HELD;90
HELM;70
HELP;90
HEM;90
HEMS;80
HEN;90
HENCE;70
HENS;80
HER;90
HERB;90
HERD;90
HERE;90
HERO;90
HERON;90
HEW;70
HEX;70
HEY;70
HID;90
HIDE;90
HIGH;90
HIKE;90
HILL;90
HIM;90
HINT;90
HIP;90
HIPS;80
HIRE;90
HIS;90
HIT;90
HITS;80
HIVE;90
HOE;90
HOES;80
HOG;90
HOGS;80
HOLD;90
HOLE;90
HOLES;80
HOME;90
HOMES;80
HONE;70
HONEY;90
HONK;90
HONOR;90
HOOD;90
HOOK;90
HOOP;70
HOOT;70
HOP;90
HOPE;90
HOPED;70
HOPES;80
HOPS;80
HORN;90
HORSE;90
HOSE;90
HOSES;80
HOST;90
HOSTS;80
HOT;90
HOTEL;90
HOUR;90
HOUSE;90
HOW;90
HUB;90
HUE;90
HUES;80
HUG;90
HUGE;90
HUGS;80
HUM;90
HUMS;80
HUNT;90
HURT;90
HUT;90
HUTS;80
ICE;90
ICED;70
ICES;80
ICON;70
ICY;90
IDEA;90
IDEAL;90
IDEAS;80
IDLE;90
IDLER;70
IDOL;90
IDOLS;80
ILEA;40
ILL;90
IMAGE;90
IMP;70
INANE;70
INCH;90
INEPT;70
INERT;70
INIA;40
INK;90
INKS;80
INLET;70
INN;90
INNER;90
INNS;80
INRO;40
INSET;70
INTO;90
INURE;40
ION;70
IOTA;70
IRA;40
IRADE;40
IRATE;90
IRE;70
IRIS;90
IRK;70
IRON;90
IRONS;80
ISLE;70
ISSUE;90
ITCH;70
ITEM;90
ITEMS;80
ITS;90
IVY;90
JAB;70
JADE;70
JAM;90
JAR;90
JARS;80
JAW;90
JAY;70
JAZZ;90
JEST;70
JET;90
JETS;80
JIG;70
JOB;90
JOBS;80
JOG;90
JOIN;90
JOKE;90
JOT;70
JOY;90
JUG;90
JUMP;90
JUST;90
KALE;70
KEEL;70
KEEN;90
KEEP;90
KEG;70
KELP;70
KEPT;90
KEY;90
KEYS;80
KICK;90
KID;90
KIDS;80
KILN;70
KILT;70
KIN;90
KIND;90
KING;90
KISS;90
KIT;90
KITE;90
KITS;80
KNEE;90
KNIT;90
KNOT;90
KNOW;90
LAB;90
LABEL;90
LABS;80
LACE;90
LAD;90
LADE;40
LADLE;70
LADS;80
LADY;90
LAG;70
LAID;90
LAIR;70
LAKE;90
LAKES;80
LAMB;90
LAMP;90
LANAI;40
LANCE;70
LAND;90
LANDS;80
LANE;90
LANES;80
LAP;90
LAPEL;70
LAPS;80
LAPSE;70
LARD;70
LARES;40
LARGE;90
LARK;70
LASER;90
LASS;70
LAST;90
LASTS;80
LATE;90
LATER;90
LATTE;70
LAUGH;90
LAVA;70
LAW;90
LAWN;90
LAWS;80
LAX;70
LAY;90
LAYER;90
LAZY;90
LEA;40
LEAD;90
LEADS;80
LEAF;90
LEAK;90
LEAL;40
LEAN;90
LEANS;80
LEAP;90
LEAPS;80
LEAPT;70
LEARN;90
LEASE;90
LEAST;90
LEAVE;90
LED;90
LEDGE;70
LEE;70
LEEK;70
LEFT;90
LEG;90
LEGS;80
LEI;70
LEMAN;40
LEMON;90
LEND;90
LENDS;80
LENS;90
LESS;90
LEST;70
LET;90
LETS;80
LEVEL;90
LEVER;70
LEVY;70
LIAR;70
LICE;70
LID;90
LIDS;80
LIE;90
LIED;70
LIES;80
LIEU;70
LIFE;90
LIFT;90
LIGHT;90
LIKE;90
LILY;90
LIMB;70
LIME;90
LINE;90
LINED;70
LINEN;90
LINER;70
LINES;80
LINK;90
LINT;70
LION;90
LIONS;80
LIP;90
LIPS;80
LIST;90
LISTS;80
LIT;90
LIVE;90
LLAMA;70
LOAD;90
LOADS;80
LOAF;90
LOAN;90
LOANS;80
LOB;70
LOBE;70
LOCAL;90
LOCK;90
LOFT;70
LOG;90
LOGE;40
LOGO;70
LOGS;80
LONE;70
LONER;70
LONG;90
LOOK;90
LOOM;70
LOON;70
LOOP;90
LOOSE;90
LOOT;70
LOP;70
LORD;70
LORE;70
LOSE;90
LOSES;80
LOSS;90
LOST;90
LOT;90
LOTS;80
LOUD;90
LOVE;90
LOW;90
LUCK;90
LUG;70
LUNCH;90
LURE;70
LUTE;70
MAD;90
MADE;90
MAID;90
MAIL;90
MAIN;90
MAKE;90
MALE;90
MALL;90
MALT;70
MAN;90
MANE;90
MANES;80
MANOR;90
MANY;90
MAP;90
MAPLE;90
MAPS;80
MAR;70
MARE;90
MARES;80
MARK;90
MART;70
MASK;90
MAST;70
MAT;90
MATCH;90
MATE;90
MATES;80
MATH;90
MATS;80
MAY;90
MAZE;70
MEAD;70
MEAL;90
MEALS;80
MEAN;90
MEANS;80
MEAT;90
MEATS;80
MEDAL;90
MEDIC;70
MEEK;70
MEET;90
MEETS;80
MELON;90
MELT;90
MELTS;80
MEMO;90
MEN;90
MENU;90
MERE;70
MERIT;90
MERRY;90
MESA;70
MESH;70
MESS;90
MET;90
METAL;90
METER;90
MICE;90
MID;70
MILD;90
MILE;90
MILES;80
MILK;90
MILL;90
MIME;70
MIND;90
MINE;90
MINER;70
MINI;70
MINOR;70
MINT;90
MISER;70
MISS;90
MIST;90
MITE;70
MITT;70
MIX;90
MOAN;70
MOAT;70
MOB;70
MODE;70
MODEL;90
MOLE;90
MOM;90
MONEY;90
MONTH;90
MOO;70
MOOD;90
MOON;90
MOOR;70
MOP;90
MOPE;70
MOPS;80
MORAL;70
MORE;90
MOSS;90
MOST;90
MOTEL;90
MOTH;90
MOTOR;90
MOUSE;90
MOVE;90
MOW;70
MUCH;90
MUD;90
MUG;90
MUGS;80
MULE;90
MUSE;70
MUSIC;90
MUST;90
MUTE;70
NAB;70
NACRE;40
NAG;70
NAIL;90
NAME;90
NAMED;70
NAMES;80
NAP;90
NAPE;70
NAPS;80
NARES;40
NASAL;70
NAVY;70
NAY;70
NEAR;90
NEAT;90
NECK;90
NEE;40
NEED;90
NEEDS;80
NEON;70
NERVE;90
NEST;90
NESTS;80
NET;90
NETS;80
NEVER;90
NEW;90
NEWS;90
NEWT;70
NEXT;90
NICE;90
NIECE;70
NIGHT;90
NIL;70
NINE;90
NIP;70
NOBLE;90
NOD;90
NODE;70
NODS;80
NOISE;90
NONE;90
NOOK;70
NOON;90
NOR;90
NORM;70
NORTH;90
NOSE;90
NOSES;80
NOT;90
NOTE;90
NOTED;70
NOTES;80
NOVEL;90
NOW;90
NUN;90
NURSE;90
NUT;90
NUTS;80
OAK;90
OAKEN;70
OAKS;80
OAR;90
OARS;80
OASIS;90
OAST;40
OAT;90
OATEN;40
OATER;40
OATH;70
OATS;80
OBEY;70
OBIT;40
OBOE;90
OBOES;80
OCEAN;90
ODA;40
ODD;90
ODDS;80
ODE;70
ODES;60
ODOR;90
ODORS;80
OFF;90
OFFER;90
OFT;70
OFTEN;90
OGEE;40
OGLE;70
OGRE;70
OHM;70
OIL;90
OILED;70
OILS;80
OKAY;70
OKRA;70
OLD;90
OLDEN;70
OLE;40
OLEO;40
OLIO;40
OLIOS;40
OLIVE;90
OLLA;40
OMEN;70
OMENS;60
OMER;40
OMIT;90
OMITS;80
ONCE;90
ONE;90
ONES;80
ONION;90
ONLY;90
ONSET;70
ONTO;90
OOZE;70
OPAL;70
OPALS;60
OPEN;90
OPENS;80
OPERA;90
OPINE;70
OPT;70
ORA;40
ORAL;90
ORALE;40
ORATE;70
ORB;70
ORCA;70
ORDER;90
ORE;70
OREAD;40
ORES;60
ORGAN;90
ORLE;40
ORRA;40
ORT;40
OSE;40
OSIER;40
OTARY;40
OTHER;90
OTIC;40
OTTER;90
OUNCE;90
OUR;90
OURS;80
OUST;70
OUT;90
OUTER;90
OVAL;90
OVALS;80
OVEN;90
OVENS;80
OVER;90
OVERT;70
OWE;90
OWED;70
OWES;80
OWL;90
OWLS;80
OWN;90
OWNED;70
OWNER;90
OWNS;80
PACE;90
PACED;70
PACES;80
PACK;90
PACT;70
PAD;90
PADS;80
PAEAN;40
PAGE;90
PAGES;80
PAID;90
PAIL;90
PAIN;90
PAINT;90
PAIR;90
PAIRS;80
PAL;90
PALE;90
PALER;70
PALM;90
PALS;80
PAN;90
PANE;70
PANEL;90
PANES;60
PANG;70
PANS;80
PAPER;90
PAR;70
PARE;70
PARK;90
PARSE;70
PART;90
PARTS;80
PARTY;90
PASS;90
PAST;90
PASTA;90
PASTE;90
PAT;90
PATH;90
PATIO;70
PATS;80
PAUSE;90
PAVE;70
PAW;90
PAWN;70
PAWS;80
PAY;90
PAYS;80
PEA;90
PEACE;90
PEACH;90
PEAK;90
PEAL;70
PEAR;90
PEARL;90
PEARS;80
PEAS;80
PEAT;70
PEDAL;90
PEEL;90
PEELS;80
PEEP;70
PEER;70
PEG;90
PEGS;80
PELT;70
PEN;90
PENNY;90
PENS;80
PEP;90
PER;70
PERIL;70
PERK;70
PERT;70
PEST;90
PESTO;70
PESTS;80
PET;90
PETAL;90
PETS;80
PEW;90
PEWS;80
PHONE;90
PHOTO;90
PIANO;90
PICK;90
PIE;90
PIECE;90
PIER;90
PIERS;80
PIES;80
PIG;90
PIGS;80
PILE;90
PILES;80
PILL;90
PILOT;90
PIN;90
PINE;90
PINES;80
PINK;90
PINS;80
PINT;90
PIP;70
PIPE;90
PIT;90
PITA;70
PITS;80
PLACE;90
PLAIN;90
PLAN;90
PLANE;90
PLANS;80
PLANT;90
PLATE;90
PLAY;90
PLEA;70
PLEAD;70
PLEAT;70
PLOD;70
PLOT;90
PLUM;90
PLUS;90
PLY;70
POD;90
PODS;80
POEM;90
POET;90
POETS;80
POINT;90
POLAR;90
POLE;90
POLES;80
POLL;70
POLO;70
POND;90
PONY;90
POOL;90
POOR;90
POP;90
POPS;80
PORCH;90
PORE;70
PORK;90
PORT;90
PORTS;80
POSE;90
POSED;70
POSES;80
POST;90
POSTS;80
POT;90
POTS;80
POUR;90
POUT;70
PRAY;90
PREEN;70
PREP;70
PRESS;90
PREY;70
PRICE;90
PRIDE;90
PRIM;70
PRINT;90
PRIZE;90
PRO;70
PROD;70
PROM;70
PRONE;70
PROP;70
PROS;60
PROSE;70
PROUD;90
PRUNE;70
PRY;90
PUB;90
PUG;70
PULL;90
PUN;70
PUNS;60
PUP;90
PUPS;80
PURE;90
PUSH;90
PUT;90
PUTS;80
PYRE;70
QUEEN;90
QUIET;90
QUILT;90
RACE;90
RACED;70
RACES;80
RACK;90
RADAR;90
RADIO;90
RAFT;90
RAG;90
RAGE;90
RAGS;80
RAID;70
RAIL;90
RAILS;80
RAIN;90
RAINS;80
RAISE;90
RAKE;90
RAKES;80
RALE;40
RAM;90
RAMP;90
RAMS;80
RAN;90
RANCH;90
RANG;90
RANGE;90
RANT;70
RAP;90
RAPT;70
RARE;90
RARER;70
RASE;40
RASH;70
RASP;70
RAT;90
RATE;90
RATED;70
RATEL;40
RATES;80
RATIO;70
RATS;80
RAVE;70
RAVEN;90
RAW;90
RAY;90
RAYS;80
RAZE;70
REACH;90
REACT;90
READ;90
READS;80
READY;90
REAL;90
REALM;70
REAM;70
REAP;70
REAR;90
REBEL;70
RECAP;70
RED;90
REDO;70
REDS;80
REE;40
REED;90
REEDS;80
REEF;90
REEL;90
REELS;80
REF;70
REGAL;70
REIN;70
RELAX;90
RELAY;90
RELIC;70
RELY;90
REMIT;70
RENEW;90
RENT;90
RENTS;80
REPEL;70
REPLY;90
RES;40
RESEE;40
RESIN;70
REST;90
RESTS;80
RET;40
RETE;40
RETEM;40
RETIE;40
RETRO;70
REV;70
RHINO;70
RIA;40
RIAL;40
RIB;90
RIBS;80
RICE;90
RICH;90
RID;90
RIDE;90
RIDER;90
RIDES;80
RIDGE;90
RIG;90
RIGHT;90
RIM;90
RIMS;80
RIND;70
RING;90
RINK;70
RINSE;90
RIOT;70
RIP;90
RIPE;90
RIPER;70
RIPS;80
RISE;90
RISEN;70
RISER;70
RISES;80
RISK;90
RITE;70
RIVAL;70
RIVER;90
ROAD;90
ROADS;80
ROAM;90
ROAR;90
ROARS;80
ROAST;90
ROB;90
ROBE;90
ROBES;80
ROBIN;90
ROC;40
ROCK;90
ROD;90
RODE;90
RODEO;70
RODS;80
ROE;70
ROLE;90
ROLES;80
ROLL;90
ROMP;70
ROOF;90
ROOM;90
ROOST;70
ROOT;90
ROOTS;80
ROPE;90
ROPES;80
ROSE;90
ROSES;80
ROSY;90
ROT;90
ROTE;70
ROTOR;70
ROUE;40
ROUND;90
ROUT;70
ROUTE;90
ROVE;70
ROVER;70
ROW;90
ROWS;80
ROYAL;90
RUB;90
RUBY;90
RUDE;90
RUE;70
RUG;90
RUGS;80
RUIN;70
RULE;90
RULED;70
RULER;90
RULES;80
RUM;90
RUN;90
RUNS;80
RUSE;70
RUSH;90
RUST;90
RUT;90
RYE;90
SAD;90
SAFE;90
SAG;90
SAGA;70
SAGE;90
SAID;90
SAIL;90
SAILS;80
SAINT;70
SAKE;70
SALAD;90
SALE;90
SALES;80
SALON;70
SALSA;70
SALT;90
SALTS;80
SAME;90
SAND;90
SANDS;80
SANE;70
SANER;70
SANG;90
SAP;90
SAPS;80
SARI;70
SASH;70
SAT;90
SATIN;70
SAUCE;90
SAVE;90
SAW;90
SAWS;80
SAX;70
SAY;90
SAYS;80
SCALE;90
SCAM;70
SCAN;90
SCANT;70
SCAR;90
SCARE;90
SCARF;90
SCAT;70
SCENE;90
SCENT;90
SCONE;70
SCOPE;70
SCORE;90
SCRAP;70
SEA;90
SEAL;90
SEALS;80
SEAM;90
SEAMS;80
SEAR;70
SEAS;80
SEAT;90
SEATS;80
SECT;70
SEDAN;70
SEE;90
SEED;90
SEEDS;80
SEEK;90
SEEM;90
SEEMS;80
SEEN;90
SEEP;70
SEER;70
SEES;80
SEINE;40
SELF;90
SELL;90
SEN;40
SEND;90
SENDS;80
SENSE;90
SENT;90
SENTE;40
SEPIA;70
SER;40
SERA;40
SERE;40
SERVE;90
SET;90
SETA;40
SETAE;40
SETS;80
SEVEN;90
SEVER;70
SEW;90
SEWED;70
SEWN;70
SEWS;80
SHADE;90
SHAKE;90
SHAM;70
SHAPE;90
SHARE;90
SHE;90
SHED;90
SHEEP;90
SHEET;90
SHELF;90
SHELL;90
SHIN;70
SHINE;90
SHIP;90
SHIRT;90
SHOE;90
SHOES;80
SHOP;90
SHORE;90
SHORT;90
SHOT;90
SHOW;90
SHUT;90
SHY;90
SIDE;90
SIDES;80
SIFT;70
SIGH;90
SIGN;90
SILK;90
SILL;70
SILO;70
SILT;70
SIN;90
SINEW;70
SING;90
SINK;90
SIP;90
SIPS;80
SIR;90
SIRE;70
SIREN;90
SIT;90
SITE;90
SITES;80
SITS;80
SIX;90
SIZE;90
SKATE;90
SKI;90
SKIN;90
SKIP;90
SKIS;80
SKIT;70
SKY;90
SLAB;70
SLAM;70
SLANT;70
SLAP;70
SLAT;70
SLATE;90
SLAW;70
SLED;90
SLEDS;80
SLEEP;90
SLEET;90
SLEPT;70
SLICE;90
SLID;90
SLIDE;90
SLIM;90
SLIP;90
SLOE;70
SLOP;70
SLOPE;90
SLOT;90
SLOTS;80
SLOW;90
SLY;90
SMALL;90
SMART;90
SMEAR;70
SMELL;90
SMILE;90
SMOG;70
SNACK;90
SNAG;70
SNAIL;90
SNAKE;90
SNAP;90
SNAPS;80
SNARE;70
SNEAK;70
SNEE;40
SNEER;90
SNIP;70
SNOB;70
SNORE;90
SNORT;70
SNOW;90
SOAK;90
SOAP;90
SOAPS;80
SOAR;90
SOARS;80
SOB;90
SOCK;90
SOD;70
SODA;90
SODAS;80
SOFA;90
SOFT;90
SOIL;90
SOLAR;90
SOLD;90
SOLE;90
SOLES;80
SOLID;90
SOLO;90
SOLOS;80
SOME;90
SON;90
SONAR;70
SONG;90
SONS;80
SOON;90
SORE;90
SORT;90
SORTS;80
SOUL;90
SOUND;90
SOUP;90
SOUR;90
SOUTH;90
SOW;90
SOWN;70
SOY;90
SPA;90
SPACE;90
SPADE;90
SPAN;70
SPAR;70
SPARE;90
SPAS;80
SPAT;70
SPATE;70
SPEAK;90
SPEAR;90
SPED;70
SPEED;90
SPELL;90
SPEND;90
SPENT;70
SPICE;90
SPIN;90
SPINE;90
SPIRE;70
SPITE;70
SPOON;90
SPORE;70
SPORT;90
SPOT;90
SPOTS;80
SPREE;70
SPRY;70
SPUR;70
SPY;90
SRI;40
STAB;70
STAG;70
STAGE;90
STAIN;70
STAIR;90
STALE;90
STALL;70
STAMP;90
STAND;90
STAR;90
STARE;90
STARK;70
STARS;80
START;90
STASH;70
STAT;70
STATE;90
STAY;90
STEAD;70
STEAK;90
STEAL;90
STEAM;90
STEED;70
STEEL;90
STEEP;90
STEER;90
STEIN;70
STELE;40
STEM;90
STEMS;80
STENT;70
STEP;90
STEPS;80
STERE;40
STERN;90
STET;40
STEW;90
STEWS;80
STICK;90
STILE;70
STILL;90
STINT;70
STIR;90
STIRS;80
STOA;40
STOAE;40
STOAT;40
STOLE;90
STONE;90
STOOL;90
STOOP;70
STOP;90
STOPS;80
STORE;90
STORM;90
STORY;90
STOVE;90
STOW;70
STRAP;70
STRAW;90
STRAY;70
STRIP;70
STUB;70
STUN;70
STY;70
SUB;90
SUCH;90
SUE;90
SUET;70
SUGAR;90
SUIT;90
SUM;90
SUMS;80
SUN;90
SUNS;80
SURE;90
SWAN;90
SWAP;70
SWAY;70
SWEAR;70
SWEET;90
SWIM;90
TAB;90
TABLE;90
TABS;80
TACK;90
TACO;70
TACT;70
TAD;70
TAE;40
TAEL;40
TAG;90
TAGS;80
TAIL;90
TAILS;80
TAKE;90
TALE;90
TALES;80
TALK;90
TALL;90
TAM;70
TAME;90
TAMED;70
TAMER;70
TAMP;70
TAN;90
TANK;90
TANS;80
TAP;90
TAPE;90
TAPED;70
TAPER;70
TAPES;80
TAPS;80
TAR;90
TARE;40
TARN;40
TARO;40
TAROT;70
TARP;70
TARSI;40
TART;70
TASK;90
TASTE;90
TAU;40
TAUT;70
TAX;90
TAXI;90
TEA;90
TEACH;90
TEAK;70
TEAL;70
TEAM;90
TEAMS;80
TEAR;90
TEARS;80
TEAS;80
TEASE;90
TEE;90
TEED;70
TEEL;40
TEEM;70
TEEN;90
TEENS;80
TEES;80
TEETH;90
TELAE;40
TELL;90
TEMP;70
TEMPO;70
TEN;90
TEND;90
TENDS;80
TENET;70
TENOR;90
TENS;80
TENSE;90
TENT;90
TENTS;80
TEPEE;70
TEPID;70
TERM;90
TERMS;80
TERN;70
TERSE;70
TESLA;40
TEST;90
TESTS;80
THAN;90
THANK;90
THAT;90
THAW;70
THE;90
THEM;90
THEME;90
THEN;90
THERE;90
THESE;90
THEY;90
THIN;90
THIS;90
THREE;90
TIARA;70
TIC;70
TIDE;90
TIDES;80
TIDY;90
TIE;90
TIED;90
TIER;70
TIES;80
TIGER;90
TILE;90
TILED;70
TILES;80
TILT;70
TIME;90
TIMED;70
TIMER;90
TIMES;80
TIN;90
TINE;70
TINS;80
TINT;70
TINY;90
TIP;90
TIPS;80
TIRE;90
TIRED;90
TIRES;80
TIROS;40
TITLE;90
TOAD;90
TOADS;80
TOAST;90
TODAY;90
TOE;90
TOED;70
TOES;80
TOGA;70
TOIL;70
TOKEN;90
TOLD;90
TOLL;90
TOME;70
TON;90
TONE;90
TONED;70
TONER;70
TONES;80
TONIC;70
TONS;80
TOO;90
TOOK;90
TOOL;90
TOOLS;80
TOOT;70
TOP;90
TOPS;80
TOR;40
TORE;90
TORN;90
TORSO;70
TORTE;40
TOSS;90
TOT;90
TOTAL;90
TOTE;70
TOTES;60
TOTS;80
TOUR;90
TOUT;70
TOW;90
TOWEL;90
TOWER;90
TOWN;90
TOY;90
TOYS;80
TRACE;90
TRACK;90
TRADE;90
TRAIL;90
TRAIN;90
TRAIT;70
TRAM;90
TRAP;90
TRAPS;80
TRAY;90
TREAD;70
TREAT;90
TREE;90
TREES;80
TREK;70
TREND;90
TRET;40
TRIAL;90
TRIED;90
TRIM;90
TRIMS;80
TRIO;90
TRIOS;80
TRIP;90
TRIPS;80
TRITE;70
TROD;70
TROT;90
TROTS;80
TROUT;90
TRUCK;90
TRUE;90
TRUST;90
TRY;90
TSAR;70
TUB;90
TUBA;90
TUBE;90
TUBS;80
TUG;90
TULIP;90
TUNA;90
TUNE;90
TUNED;70
TUNER;70
TUNES;80
TURN;90
TUTOR;70
TUX;70
TWIN;90
TWO;90
TYPE;90
TYRO;40
ULE;40
ULNA;40
ULTRA;70
ULU;40
UMP;70
UNCLE;90
UNDER;90
UNDO;90
UNION;90
UNIT;90
UNITE;90
UNITS;80
UNSET;70
UNTIE;70
UNTIL;90
UPON;90
UPPER;90
UPSET;90
UREA;40
URGE;90
URN;90
URNS;80
USE;90
USED;90
USER;90
USERS;80
USES;80
USHER;70
USUAL;90
UTA;40
UTTER;70
VALET;90
VALOR;70
VALUE;90
VAN;90
VANS;80
VASE;90
VASES;80
VAST;90
VAT;90
VATS;80
VEAL;70
VEER;70
VEIL;90
VEIN;90
VENT;70
VERB;90
VERSE;90
VERY;90
VEST;90
VESTS;80
VET;90
VETO;70
VETS;80
VIA;70
VIAL;70
VICE;70
VIDEO;90
VIE;70
VIEW;90
VILE;70
VINE;90
VINES;80
VIOLA;70
VISA;70
VISIT;90
VISTA;70
VOICE;90
VOID;70
VOTE;90
VOTED;70
VOTES;80
VOW;90
WAD;70
WADE;90
WAG;90
WAGE;90
WAGON;90
WAIL;70
WAIT;90
WAKE;90
WALK;90
WALL;90
WAN;70
WAND;70
WANE;70
WANT;90
WAR;90
WARD;70
WARE;70
WARM;90
WARN;90
WART;70
WARY;70
WAS;90
WASH;90
WASP;90
WASTE;90
WATCH;90
WATER;90
WAVE;90
WAX;90
WAY;90
WAYS;80
WEAK;90
WEAN;70
WEAR;90
WEAVE;70
WEB;90
WEBS;80
WED;90
WEDS;80
WEE;70
WEED;90
WEEK;90
WEEP;70
WELD;70
WELL;90
WELT;70
WENT;90
WEPT;70
WERE;90
WEST;90
WET;90
WHALE;90
WHAT;90
WHEAT;90
WHEEL;90
WHEN;90
WHERE;90
WHITE;90
WHO;90
WHOLE;90
WHY;90
WIDE;90
WIFE;90
WIG;90
WILD;90
WILL;90
WILT;70
WIN;90
WIND;90
WINE;90
WING;90
WINS;80
WIPE;90
WIRE;90
WISE;90
WISH;90
WIT;90
WITH;90
WOE;70
WOK;70
WOLF;90
WOMAN;90
WON;90
WOO;70
WOOD;90
WOOL;90
WORD;90
WORE;90
WORK;90
WORLD;90
WORM;90
WORN;90
WRAP;90
WREN;70
WRITE;90
WROTE;70
WRY;70
YAK;70
YAM;90
YAP;70
YARD;90
YARN;90
YEAR;90
YEAST;90
YELL;90
YEN;70
YES;90
YET;90
YEW;70
YIP;70
YORE;70
YOU;90
YOUNG;90
YULE;70
ZAP;70
ZEAL;70
ZERO;90
ZEST;70
ZIP;90
ZONE;90
ZOO;90
