// How many stones come with a garden's entrance, and with each order.

pub const first_stones = 1500
pub const stones_per_delivery = 300
