// Everywhere that a guinea pig can be: the company's shed, and the gardens of its clients.
import json { Json }
import ./grass { Height }

// `rate` is an evening's usual pay for a square that's exactly `wanted` centimeters high. A client
// calls once the company's reputation is `reputation`, puts up with `shelters` shelters, and opens
// the fridge `snacks` times a day. It takes about `crew` guinea pigs to keep up with the lawn.
pub table Place | title: Str | wanted: Height | rate: Int | reputation: Int | shelters: Int
    | snacks: Int | crew: Int {
  shed     | "The Shed"      | 1 | 0   | 0    | 0 | 1 | 0
  cottage  | "Rose Cottage"  | 3 | 60  | 0    | 3 | 1 | 3
  semi     | "Number 14"     | 4 | 70  | 100  | 3 | 2 | 4
  students | "Student House" | 5 | 80  | 350  | 4 | 3 | 6
  vicarage | "The Vicarage"  | 3 | 80  | 800  | 4 | 1 | 6
  bistro   | "Chez Odile"    | 4 | 120 | 1500 | 4 | 4 | 8
  bowls    | "Bowls Club"    | 2 | 90  | 2500 | 4 | 1 | 4
  manor    | "Cavy Hall"     | 4 | 100 | 4000 | 5 | 2 | 10
  palace   | "The Palace"    | 3 | 125 | 6000 | 5 | 2 | 12
}

pub Place is Json

pub table client(place: Place) -> Str {
  :shed     => "You"
  :cottage  => "Mrs. Pemberton"
  :semi     => "Mr. Okafor"
  :students => "Five philosophy students"
  :vicarage => "The Reverend Singh"
  :bistro   => "Chef Odile"
  :bowls    => "The Greens Committee"
  :manor    => "Lady Agouti"
  :palace   => "The Keeper of the Royal Turf"
}

// What the client said when they called.
pub table letter(place: Place) -> Str {
  :shed     => "Warm, dry and smelling of hay."
  :cottage  => "My mower frightens the robins. I'm told that yours merely chews."
  :semi     => "I work nights and I snack days. The dandelions have got ahead of me."
  :students => "The landlord says to cut it. We say, how short can grass truly be?"
  :vicarage => "All flesh is grass, but ours is mostly clover. Do what you can."
  :bistro   => "I pay well, and I am in and out of that refrigerator all day long."
  :bowls    => "Two centimeters. Not three. The committee owns a ruler."
  :manor    => "The sheep have retired. One hears that you are like sheep, but smaller."
  :palace   => "Get nine squares in ten just right, and there's a Royal Warrant in it."
}
