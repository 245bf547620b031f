// Six exercises that a tutor can start from, each of which teaches one more idea.
import ../share/pretend_page { Jumps }
import ./exercises { Details }

pub const all: List<Details> = [library, ferry, pharmacy, recipe, shop, newspaper]

const library = Details {
  title: "The town library",
  instructions: "Find out when the library opens on Saturday. Headings are a page's signposts.",
  lines: """
    link: Home
    link: Catalog
    link: Events
    link: My account
    heading: Riverside Library
    text: Books, talking books and braille, free to everyone in town.
    link: Join the library
    heading: This week
    text: The poetry circle meets on Tuesday.
    link: All events
    heading: Opening hours
    text: Weekdays, 9 am to 7 pm
    text: Saturday, 10 am to 4 pm
    text: Closed on Sunday
    link: Contact us
    """,
  target: "text: Saturday, 10 am to 4 pm",
  jumps: Jumps { links: false, fields: false },
}

const ferry = Details {
  title: "The island ferry",
  instructions: "You'd like help getting on board. Find the right section first, and then its link.",
  lines: """
    link: Home
    link: Timetables
    link: Fares
    link: Travel news
    link: Sign in
    heading: Island Ferries
    text: All sailings are on time today.
    link: Today's sailings
    link: Buy a ticket
    link: Change a booking
    heading: Accessible travel
    text: Every boat has step-free boarding.
    text: Guide dogs travel free.
    text: Our crew can meet you at the gate.
    link: Book assistance
    heading: About us
    link: Jobs
    """,
  target: "link: Book assistance",
  jumps: Jumps { fields: false },
}

const pharmacy = Details {
  title: "A prescription refill",
  instructions: "There's a form somewhere on this page, behind a lot of talk.",
  lines: """
    link: Home
    link: Stores
    link: Offers
    heading: Greenleaf Pharmacy
    text: Caring for the neighborhood since 1962.
    field: Search this site
    heading: Flu shots
    link: Book a flu shot
    heading: Home delivery
    link: See where we deliver
    heading: Order a refill
    text: Have your label ready.
    link: Ask for a talking label
    field: Last name
    text: The next number is at the top of your label.
    field: Prescription number
    field: Phone number
    link: Privacy
    """,
  target: "field: Prescription number",
}

const recipe = Details {
  title: "Lentil soup",
  instructions: "You need the last ingredient. Sometimes the quickest way is to go too far and come back.",
  lines: """
    link: Recipes
    link: Meal plans
    heading: Lentil soup
    text: Serves four, in 40 minutes.
    link: Save this recipe
    heading: Ingredients
    text: One onion
    text: Two carrots
    text: Two cloves of garlic
    text: A cup of red lentils
    text: A teaspoon of cumin
    text: Four cups of stock
    text: Half a lemon
    heading: Method
    text: Soften the vegetables, add the rest, and simmer.
    field: Your comment
    """,
  target: "text: Half a lemon",
}

const shop = Details {
  title: "Returning a radio",
  instructions: "Shops keep their small print at the bottom. On this page, jumps wrap around the ends.",
  lines: """
    link: Home
    field: Search the shop
    link: Basket
    heading: Sound and Vision
    text: Free delivery this month.
    heading: Radios
    link: Pocket radio
    link: Kitchen radio
    heading: Headphones
    link: Open-ear headphones
    heading: Clocks
    link: Talking alarm clock
    heading: Customer service
    link: Delivery
    link: Gift cards
    link: Repairs
    link: Returns
    link: Terms of sale
    """,
  target: "link: Returns",
  jumps: Jumps { wrap: true },
}

const newspaper = Details {
  title: "The morning paper",
  instructions: "Find the story about swimming. Sections have level 2 headings and stories have level 3, so skim the sections first.",
  lines: """
    link: Home
    link: Subscribe
    heading 1: The Valley Post
    heading 2: Town
    heading 3: The old bridge reopens
    text: Buses cross it again from Monday.
    heading 3: A new roof for the market
    heading 3: The school fair raises a record sum
    heading 2: Business
    heading 3: The bakery opens a second shop
    heading 3: Wool prices rise
    heading 2: Sport
    text: All of the weekend's results.
    heading 3: Rovers win the cup
    text: They scored twice in the last ten minutes.
    text: The parade is on Friday.
    heading 3: Three medals for our swimmers
    heading 3: The tandem club seeks pilots
    heading 3: Goalball trials begin
    heading 2: Weather
    text: Rain by noon, and clear by evening.
    """,
  target: "heading 3: Three medals for our swimmers",
  jumps: Jumps { fields: false, level_2: true, level_3: true },
}
