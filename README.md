# Logging Seasons and Forest Roads

An HTTP service that books timber buyers' cutting and hauling around seasonal closures and shared forest roads, and credits the contract days that the forest takes away.
