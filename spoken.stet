// Turns a stream of tracked edits into announcements that a listener can follow.
