// What's on the board, and the changes that a person can make to it.
import ./contour { Contour }
import ./marks { Mark }

pub data Scene { marks: List<Mark>, contour: Contour }
