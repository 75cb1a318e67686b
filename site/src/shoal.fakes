// For any module's tests, to start with eels that are buried or spent already.
pub fn made_of(eels: List<Eel>) -> Shoal { Shoal { eels, entered: eels.size } }
