// Each account's role is saved as a rank, which is `user.role`. A tenant's is 0. An export that
// takes `Staff` in place of `User` is for the landlord alone.
pub const landlord_rank = 1
