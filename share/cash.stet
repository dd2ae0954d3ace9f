// The words of the cash book, which the page and the server both use.

// Who pays for the materials and wages of a sari that's canceled partway.
pub type Bearer = buyer | cooperative
