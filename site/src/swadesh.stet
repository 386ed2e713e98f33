// Morris Swadesh's list of 100 basic meanings, which many comparisons begin from.
const meanings: List<Text> = [
  "I", "you; one person", "we", "this", "that", "who", "what", "not", "all", "many", "one", "two",
  "big", "long", "small", "woman", "man", "person", "fish", "bird", "dog", "louse", "tree", "seed",
  "leaf", "root", "bark; of a tree", "skin", "flesh", "blood", "bone", "grease", "egg", "horn",
  "tail", "feather", "hair; on the head", "head", "ear", "eye", "nose", "mouth", "tooth", "tongue",
  "claw", "foot", "knee", "hand", "belly", "neck", "breast", "heart", "liver", "to drink", "to eat",
  "to bite", "to see", "to hear", "to know", "to sleep", "to die", "to kill", "to swim", "to fly",
  "to walk", "to come", "to lie down", "to sit", "to stand", "to give", "to say", "sun", "moon",
  "star", "water", "rain", "stone", "sand", "earth; soil", "cloud", "smoke", "fire", "ash",
  "to burn", "path", "mountain", "red", "green", "yellow", "white", "black", "night", "hot", "cold",
  "full", "new", "good", "round", "dry", "name",
]

pub const lines = meanings.join("\n")
