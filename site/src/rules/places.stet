// Everywhere that a guinea pig can be: the company's shed, and the gardens of its clients.
import json { Json }
import ./grass { Height }

// `rate` is paid each evening for every square that's exactly `wanted` centimeters high. A client
// calls once the company's reputation is `reputation`, puts up with `shelters` shelters, and opens
// the fridge `snacks` times a day. It takes about `crew` guinea pigs to keep up with the lawn.
pub table Place | title: Str | wanted: Height | rate: Int | reputation: Int | shelters: Int
    | snacks: Int | crew: Int {
  shed     | "The Shed"      | 1 | 0  | 0    | 0 | 1 | 0
  cottage  | "Rose Cottage"  | 3 | 30 | 0    | 3 | 1 | 2
  semi     | "Number 14"     | 4 | 34 | 120  | 3 | 2 | 4
  students | "Student House" | 5 | 40 | 450  | 4 | 3 | 4
  vicarage | "The Vicarage"  | 3 | 42 | 1100 | 4 | 1 | 6
  bistro   | "Chez Odile"    | 4 | 60 | 2200 | 4 | 4 | 6
  bowls    | "Bowls Club"    | 2 | 45 | 3800 | 4 | 1 | 6
  manor    | "Cavy Hall"     | 4 | 55 | 6000 | 5 | 2 | 8
  palace   | "The Palace"    | 3 | 70 | 9000 | 5 | 2 | 10
}

pub Place is Json

pub table client(place: Place) -> Str {
  :shed     => "You"
  :cottage  => "Mrs. Pemberton"
  :semi     => "Mr. Okafor"
  :students => "Five philosophy students"
  :vicarage => "The Reverend Singh"
  :bistro   => "Chef Odile"
  :bowls    => "The Greens Committee"
  :manor    => "Lady Agouti"
  :palace   => "The Keeper of the Royal Turf"
}

// What the client said when they called.
pub table letter(place: Place) -> Str {
  :shed     => "Warm, dry and smelling of hay."
  :cottage  => "My mower frightens the robins. I'm told that yours merely chews."
  :semi     => "I work nights and I snack days. The dandelions have got ahead of me."
  :students => "The landlord says to cut it. We say, how short can grass truly be?"
  :vicarage => "All flesh is grass, but ours is mostly clover. Do what you can."
  :bistro   => "I pay well, and I am in and out of that refrigerator all day long."
  :bowls    => "Two centimeters. Not three. The committee owns a ruler."
  :manor    => "The sheep have retired. One hears that you are like sheep, but smaller."
  :palace   => "Get nine squares in ten just right, and there's a Royal Warrant in it."
}
