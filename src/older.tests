import codec
import ./cache { Cache }
import ./ledger { Ledger }

// An older dmd wrote these on a real disk. The call a was deleted, its transcript u was erased, and
// its edited transcript t is case 1. The call b has left a link, and its excerpt f is a folder. The
// last pass was incomplete.
const saved_ledger = """
  kvwB9gnGDVoY8BsZKn48bT23cFV3RIDyhP6k88k908rcNOmi96QIry4YN1A7GjyKPq1ClKPerMADzODA/B1hQWLgHm4tnhqn
  ZAbgQWLAu9DgwPwdYUFh4B6kK68ap2QG4EFhwA2u4MDYg2FBYeAe0DSvGqdkBgFBdMAMceDA2INhQWHgHso1rxqnZAbgQXVq
  QWGMdxJSK1A72EpyW2hojXsxgs/Mv+IE4y/qwAxxYVggpkuSxIYjSPg14131oUVgLMUSGzmlrwNJUqYSzbPkvyHA/B1g4GAE
  AAEAAGBBYox3ElIrUDvYSnJbaGiNezGCz8y/4gTjL+rBzVLANsJhWCC849PC1Brip56yQ0VaV4nQ1AOcYXHmFKu9zY7mQQ3l
  88D8HWDgoQPzQO2CKvoAhAUH6g/enff+GghBmACCBQdWRRoIQZgfded6dL8s+RhYILzj08LUGuKnnrJDRVpXidDUA5xhceYU
  q73NjuZBDeXzgrNssclYGTg1YzE3YTRkLWI4YjkyNTE5ZDY2ZTk5YzNBYgAAAQAAYEFmjHcSUitQO9hKcltoaI17MYLPzL/i
  BOMv6sBfEGDAngtg4GAAAOAAAGFBYkF0jHcSUitQO9hKcltoaI17MYLPzL/iBOMv6sAE+2FYIFho9chbeKmb0gA6F0dxJNO8
  X4hid2Lp3H3llsLUQBquwNiDYGBgAAABAAFhQWFBdYx3ElIrUDvYSnJbaGiNezGCz8y/4gTjL+rADHFhWCDOizCAKKoxTcGQ
  pf88VuNP6gGcAiOwenIZX+oG/DYdlcDYg2DgYAAAAQAAYUFhBmJBZqEC3p0q+oIFB1ZFGg5BmB9153p0vyz5GIKzbLHJWBk4
  NWMxN2E0ZC1iOGI5MjUxOWQ2NmU5OWMzQWZigwUHVkX3/hoIQZgfded6dL8s+RhYILzj08LUGuKnnrJDRVpXidDUA5xhceYU
  q73NjuZBDeXzYUFiZFgZODVjMTdhNGQtYjhiOTI1MTlkNjZlOTljM4PGDSx7b4YGglZFdmsfded6dL8s+RgaA0GYglZFdmsf
  dPL3dL8s+RgaFEGYWBk4NWMxN2E0ZC0yN2ZkMWJmYmZjZmYzMjBmg8YNLHtvhgaCVkV2ax9153p0vyz5GBoEQZiCVkV2ax8z
  bv10vyz5GBoWQZhgAGBgAWBiAYv2CXZrr3vtglar+Lh90EvdVecq+ub+YUF0AQCEBQfqD96d9/4aCkGYAIIFB1ZFGgpBmB91
  53p0vyz5GFggqieLjEvQspmPo1JX6suzbM5ysx6+K+emT/nwp6Wlf8dhQXTgAMCOxQCCs2yxyVgZODVjMTdhNGQtYjhiOTI1
  MTlkNjZlOTljM0F0AGJYI2VyYXN1cmUgaXMgcGF1c2VkOiB4IGlzIHVuYXZhaWxhYmxlWCN3L2YgaXMgZGVzY3JpYmVkLCBi
  dXQgaXQncyBhIGZvbGRlcmJBYqEEBQfqD96d9/4aCEGYAIIFB1ZFGghBmB9153p0vyz5GFggvOPTwtQa4qeeskNFWleJ0NQD
  nGFx5hSrvc2O5kEN5fNgYVgZODVjMTdhNGQtMjdmZDFiZmJmY2ZmMzIwZmRYGTg1YzE3YTRkLWI4YjkyNTE5ZDY2ZTk5YzNB
  d1gZODVjMTdhNGQtMjdmZDFiZmJmY2ZmMzIwZkF4
  """

const saved_cache = """
  gb9iaIUFB7Nssq533vz6GgVBmFgZODVjMTdhNGQtYjhiOTI1MTlkNjZlOTljM2IbBnpCaxt1K5Y2YhsGekJrG3UrljYChAUH
  6g/enff+GgVBmACCBQdWRRoFQZgfded6dL8s+RhYIKZLksSGI0j4NeNd9aFFYCzFEhs5pa8DSVKmEs2z5L8hhQUHs2yyrnfe
  /PoaCEGYWBk4NWMxN2E0ZC1iOGI5MjUxOWQ2NmU5OWMzYhsGekJrG3UrljZiGwZ6QmsbdSuWNgKEBQfqD96d9/4aCEGYAIIF
  B1ZFGghBmB9153p0vyz5GFggvOPTwtQa4qeeskNFWleJ0NQDnGFx5hSrvc2O5kEN5fOFBQezbLKud978+hoKQZhYGTg1YzE3
  YTRkLWI4YjkyNTE5ZDY2ZTk5YzNiGwZ6QmsbdSuWNmIbBnpCaxt1K5Y2AoQFB+oP3p33/hoKQZgAggUHVkUaCkGYH3XnenS/
  LPkYWCBYaPXIW3ipm9IAOhdHcSTTvF+IYndi6dx95ZbC1EAaroUFB7Nssq533vz6GgxBmFgZODVjMTdhNGQtYjhiOTI1MTlk
  NjZlOTljM2IbBnpCaxt1K5Y2YhsGekJrG3UrljYChAUH6g/enff+GgxBmACCBQdWRRoMQZgfded6dL8s+RhYIM6LMIAoqjFN
  wZCl/zxW40/qAZwCI7B6chlf6gb8Nh2V
  """

fn decoded<T: Bytes<bytes.Anywhere> + Owned>(saved: Str) -> T {
  bytes.try_decode<T>(codec.from_base64(saved) else panic("it's base64")) else panic("it opens")
}

fn inode(number: Int) -> Inode { Inode { number, created: 1799518726_915811189 } }

test "an older ledger still knows each file and folder by its inode" {
  ledger = decoded<Ledger>(saved_ledger)
  expect ledger.items["b"].spots[0].contents.identity() == inode(9978120)
  expect ledger.cases[1].contents?.identity() == inode(9978122)
  expect ledger.subfolders["f"][0].identity == inode(9978126)
  expect ledger.former_owners_of(ledger.departed["b"][0]) == ["b"]
  expect decoded<Ledger>(codec.base64(bytes.encode(ledger))) == ledger
}

test "it still has its due item's remaining files, and says that erasure is paused" {
  ledger = decoded<Ledger>(saved_ledger)
  expect ledger.items["t"].remaining_files == [] and ledger.is_paused()
}

test "an older cache still opens" {
  expect bytes.encode(decoded<Cache>(saved_cache)).size > bytes.encode(Cache()).size
}

test "an inode that was saved with no time of creation is no identity" {
  number: Int? = each(none, 7)
  was = ContentsV1 { fingerprint: none, identity: none, is_being_written: false, inode: number }
  expect was.upgraded().inode?.number == number and was.upgraded().identity() is none
}
