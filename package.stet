stet 55 sha384:26ddffcae810c9e652173bd82c143449b901fbec22662ef3d37be99e9c436ea6b13803723d2f2c6d0cbd96cded67af8a

// All that this program may access. If its code needs more, stet check says what to add.
limits src/main.stet
  may read args
  may edit $1
  only src/storage/ may use files except files.read

// The records and how revisions change them. It has no grants, so it only computes.
folder src/model restricted

// The only layer that can make a datum position. It has no grants either.
folder src/correction restricted

// The files. It's trusted because the write-ahead log needs that.
folder src/storage trusted

// The command line, and the CSV that goes in and out.
folder src/command trusted
