# ceiling

Finds files that were cut short by an upload limit, an interrupted transfer or a full disk.

    ceiling FOLDER...
