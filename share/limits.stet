// Every plate is worked out again after each change, so these keep that quick.
pub const max_courses = 8
pub const max_guests = 100
pub const max_restrictions = 40
pub const max_dishes = 100
pub const max_ingredients = 40
pub const max_entries = 30       // In one ingredient's contents.
pub const max_dish_entries = 60  // In all of a dish's.

// For one host, so that one account can't fill the server.
pub const max_potlucks = 50
