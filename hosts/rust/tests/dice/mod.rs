//! Random numbers that are the same on every run.

/// Returns a function that draws a number below its argument.
pub fn seeded(mut seed: u64) -> impl FnMut(usize) -> usize {
    move |limit| {
        seed = seed.wrapping_mul(6364136223846793005).wrapping_add(1442695040888963407);
        (seed >> 33) as usize % limit
    }
}
