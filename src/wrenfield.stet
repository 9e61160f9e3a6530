// The made-up town of Wrenfield, and five weeks of its budget season. sample.stet loads it.
import ../share/money { Amount }
import ../share/tax_rate { TaxableValue }
import ../share/totals { Side }
import ./state { sample_packets }

pub const taxable_value: TaxableValue = 186_400_000
pub const clerk = "Marge Tuttle"
pub const council: [Str] = ["June Abernathy", "Tom Kowalczyk", "Priya Raman"]

pub table Office | title: Str           | head: Str {
  works          | "Public Works"       | "Walt Brandvold"
  police         | "Police"             | "Denise Okafor"
  fire           | "Fire & Rescue"      | "Ray Castellano"
  library        | "Library"            | "Nora Lindqvist"
  parks          | "Parks & Recreation" | "Sam Whitefeather"
  hall           | "Town Hall"          | "Elaine Cho"
}

// The lines that the draft begins with.
pub table Item | office: Office | title: Str                  | amount: Amount | side: Side {
  road_crew    | :works         | "Road crew wages"           | 412_600        | :spending
  paving       | :works         | "Paving"                    | 385_000        | :spending
  salt         | :works         | "Road salt and sand"        | 96_400         | :spending
  trucks       | :works         | "Truck fuel and repairs"    | 74_250         | :spending
  lights       | :works         | "Street lights"             | 31_800         | :spending
  officers     | :police        | "Officers' wages"           | 618_900        | :spending
  overtime     | :police        | "Overtime"                  | 48_000         | :spending
  cruiser      | :police        | "Replacement cruiser"       | 61_500         | :spending
  dispatch     | :police        | "County dispatch"           | 52_340         | :spending
  stipends     | :fire          | "Volunteer stipends"        | 88_000         | :spending
  gear         | :fire          | "Turnout gear"              | 27_600         | :spending
  ambulance    | :fire          | "Ambulance contract"        | 164_000        | :spending
  station      | :fire          | "Station heat and power"    | 19_450         | :spending
  librarians   | :library       | "Librarians' wages"         | 142_700        | :spending
  books        | :library       | "Books and e-books"         | 28_500         | :spending
  story_hour   | :library       | "Children's programs"       | 6_200          | :spending
  mowing       | :parks         | "Mowing and grounds"        | 44_900         | :spending
  lifeguards   | :parks         | "Pond lifeguards"           | 23_760         | :spending
  playground   | :parks         | "Playground repairs"        | 18_000         | :spending
  hall_staff   | :hall          | "Office wages"              | 231_400        | :spending
  health       | :hall          | "Staff health insurance"    | 396_180        | :spending
  elections    | :hall          | "Elections"                 | 12_500         | :spending
  audit        | :hall          | "Audit and legal advice"    | 39_000         | :spending
  road_aid     | :works         | "State road aid"            | 186_000        | :revenue
  fines        | :police        | "Parking and traffic fines" | 21_500         | :revenue
  late_fees    | :library       | "Late fees"                 | 2_850.50       | :revenue
  pond_passes  | :parks         | "Pond passes"               | 14_200         | :revenue
  permits      | :hall          | "Permits and licenses"      | 58_700         | :revenue
  state_share  | :hall          | "State revenue sharing"     | 312_400        | :revenue
}

// A correction is made by the clerk, and fixes the line's latest entry.
pub type Event =
  | revise(item: Item, amount: Amount, reason: Text)
  | correct(item: Item, amount: Amount, reason: Text)
  | add(office: Office, title: Text, amount: Amount, reason: Text, side: Side)
  | issue(note: Text)

// Each is on a day that's counted from the first Monday. Before adding or removing an `:issue`,
// read about `sample_packets`, in authors.stet.
pub const events: List<(Int, Event)> = [
  (3, :issue("The first draft, just as the departments asked for it.")),
  (7, :revise(:salt, 108_850, "The state's salt price came in at $83 a ton. We'd guessed $72.")),
  (8, :revise(:cruiser, 54_275, "We can join the county's order and get the fleet price.")),
  (8, :revise(:books, 31_000, "The waiting list for e-books is now eleven weeks long.")),
  (9, :revise(:health, 421_932.48, "The insurer's renewal letter arrived. Premiums are up 6.5%.")),
  (
    9,
    :revise(:road_aid, 194_350, "The state paid more for each mile of town road than last year."),
  ),
  (10, :issue("Now with the salt bid and the insurance renewal.")),
  (14, :revise(:paving, 352_000, "The council asked us to put off Orchard Lane for a year.")),
  (15, :revise(:lifeguards, 26_928, "We can't hire at $15 an hour, so this pays $17.")),
  (
    15,
    :add(
      :fire,
      "Air pack replacement",
      21_400,
      "Four air packs failed their yearly test.",
      :spending,
    ),
  ),
  (16, :revise(:lights, 24_615.20, "The new LED lamps use less power than we expected.")),
  (16, :revise(:elections, 15_100, "There are two elections next year, and we'd counted one.")),
  (16, :revise(:late_fees, 900, "The trustees voted to stop fining children's cards.")),
  (17, :issue("Orchard Lane is out, as the council asked.")),
  (21, :revise(:gear, 62_100, "Two new volunteers need coats, boots and helmets.")),
  (22, :correct(:gear, 32_100, "Ray typed a 6 for a 3. The quote is for $32,100.")),
  (22, :revise(:overtime, 55_500, "An officer will be on family leave for twelve weeks.")),
  (23, :revise(:playground, 9_500, "The Rotary Club is paying for the new slide.")),
  (
    23,
    :revise(
      :pond_passes,
      16_800,
      "A family pass goes from $55 to $65, to help pay the lifeguards.",
    ),
  ),
  (24, :issue("For the public hearing. Please bring this copy.")),
  (28, :revise(:ambulance, 177_120, "The ambulance service raised every town's share by 8%.")),
  (29, :revise(:audit, 34_750, "A second firm bid less for the audit.")),
  (
    29,
    :add(
      :library,
      "Roof repair",
      14_800,
      "The roof leaked over the children's room last week.",
      :spending,
    ),
  ),
  (30, :revise(:trucks, 68_912.65, "We locked in a diesel price with the school district.")),
  (
    30,
    :add(
      :library,
      "Roof grant",
      14_800,
      "The state library will pay for the whole repair.",
      :revenue,
    ),
  ),
  (31, :revise(:state_share, 301_150, "The state's new estimate is lower than its first one.")),
  (31, :revise(:story_hour, 7_400, "Parents at the hearing asked for a Saturday story hour.")),
  (32, :revise(:mowing, 42_300, "The garden club will look after the town green.")),
]

expect events.count(((_, event)) => event is :issue(_)) == sample_packets
