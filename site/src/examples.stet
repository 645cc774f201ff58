// Messages to start from. All but the last have faults that translations really arrive with.

const shared_photos: Str = embed "examples/shared_photos.txt"

pub const first = shared_photos.trim()
