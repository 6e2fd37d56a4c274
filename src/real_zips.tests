// Zips that another program wrote.
import codec

fn decode(lines: Str) -> List<u8> {
  codec.from_base64(lines.replace("\n", "")) else panic("it's base64")
}

pub fn deflated_jar() -> List<u8> {
  decode("""
    UEsDBBQAAAAIAAAAIShLFlFISQAAABEAAAAPAAAAc2l0ZS5wcm9wZXJ0aWVzAigjPzcVIFt9AAFwIAAAAAAARGB/EAVQfkEJ
    QAABBCAYDgQAAAAAAiAwPwgsfQABcCAAAAAAAERgfxAFUGJBARdAACkbcQEGAFBLAQIUABQAAAAIAAAAIShLFlFISQAAABEA
    AAAPAAAAAAAAAAAAAAAAAAAAAABzaXRlLnByb3BlcnRpZXNQSwUGAAAAAAEAAQA9AAAAdgAAAAAA
    """)
}

pub fn stored_jar() -> List<u8> {
  decode("""
    UEsDBBQAAAAAAAAAIShLFlFIEQAAABEAAAAPAAAAc2l0ZS5wcm9wZXJ0aWVzaG9tZT0vb3B0L2FwcAojMgpQSwECFAAUAAAA
    AAAAACEoSxZRSBEAAAARAAAADwAAAAAAAAAAAAAAAAAAAAAAc2l0ZS5wcm9wZXJ0aWVzUEsFBgAAAAABAAEAPQAAAD4AAAAA
    AA==
    """)
}

pub fn war() -> List<u8> {
  decode("""
    UEsDBBQAAAAAAAAAISh1VU4BTAEAAEwBAAAMAAAAbGliL2NvcmUuamFyUEsDBBQAAAAIAAAAISh6emh5bAAAABMAAAAHAG8A
    TS5jbGFzc3p6awAAAAAAAAAAAAAAAAAAAAAAAAAAAAAAAAAAAAAAAAAAAAAAAAAAAAAAAAAAAAAAAAAAAAAAAAAAAAAAAAAA
    AAAAAAAAAAAAAAAAAAAAAAAAAAAAAAAAAAAAAAAAAAAAAAAAAAAAAAAAAAAAAGIACCBefQABcCAAAAAAAERgfxAFUH5BCUAA
    AQQgGA4EAAAAAAIgMD8ILH0AAXAgAAAAAABEYH8QBVBiQQFAAAEEIBgOBAAAAAACIDA/CCx9AAFwIAAAAAAARGB/EAVQcn5e
    GiNAACkbcQEGAFBLAQIUABQAAAAIAAAAISh6emh5bAAAABMAAAAHAAAAAAAAAAAAAAAAAAAAAABNLmNsYXNzUEsFBgAAAAAB
    AAEANQAAAAABAAABACBQSwECFAAUAAAAAAAAACEodVVOAUwBAABMAQAADAAAAAAAAAAAAAAAAAAAAAAAbGliL2NvcmUuamFy
    UEsFBgAAAAABAAEAOgAAAHYBAAAAAA==
    """)
}

pub fn launched_jar() -> List<u8> {
  decode("""
    IyEvYmluL3NoCmV4ZWMgamF2YSAtamFyICIkMCIKUEsDBBQAAAAIAAAAIShYQW5vSgAAABIAAAAFAHUAYS50eHR6enEAAAAA
    AAAAAAAAAAAAAAAAAAAAAAAAAAAAAAAAAAAAAAAAAAAAAAAAAAAAAAAAAAAAAAAAAAAAAAAAAAAAAAAAAAAAAAAAAAAAAAAA
    AAAAAAAAAAAAAAAAAAAAAAAAAAAAAAAAAAAAAAAAAAAAAAAAAAACKCM/NxUgW30AAXAgAAAAAABEYH8QBVB+QQlAAAEEIBgO
    BAAAAAACIDA/CCx9AAFwIAAAAAAARGB/EAVQYkEBQEZcAClbcAEGAFBLAwQUAAAACAAAACEodxZRLWsAAAAVAAAABwB1AHJ1
    bi5sb2d6enEAAAAAAAAAAAAAAAAAAAAAAAAAAAAAAAAAAAAAAAAAAAAAAAAAAAAAAAAAAAAAAAAAAAAAAAAAAAAAAAAAAAAA
    AAAAAAAAAAAAAAAAAAAAAAAAAAAAAAAAAAAAAAAAAAAAAAAAAAAAAAAAAAAAAAAAAAAqSgQoT0E/H0AAHAgAAAAAADF4X0QV
    AFQCIBgOBAAAAAACIDA/CCx9AAFwIAAAAAAARGB/EAVQYkEBQAABBCAYDgQAAAAAAiAwPwgsfQABcCAAAAAAAERgfxAFUFJm
    HhdAACkDZG4BEBdgAFBLAQIUABQAAAAIAAAAIShYQW5vSgAAABIAAAAFAAAAAAAAAAAAAAAAAB4AAABhLnR4dFBLAQIUABQA
    AAAIAAAAISh3FlEtawAAABUAAAAHAAAAAAAAAAAAAAAAAAABAABydW4ubG9nUEsFBgAAAAACAAIAaAAAAAUCAAAAAA==
    """)
}

pub fn jar_with_wrong_checksum() -> List<u8> {
  decode("""
    UEsDBBQAAAAAAAAAISg2fEZhCwAAAAsAAAAFADMAYS50eHR6ei8AAAAAAAAAAAAAAAAAAAAAAAAAAAAAAAAAAAAAAAAAAAAA
    AAAAAAAAAAAAAAAAAABwb3J0PTgwCiM4ClBLAwQUAAAACAAAACEoSxZRSEkAAAARAAAABQAzAGIudHh0enovAAAAAAAAAAAA
    AAAAAAAAAAAAAAAAAAAAAAAAAAAAAAAAAAAAAAAAAAAAAAAAAAAAAigjPzcVIFt9AAFwIAAAAAAARGB/EAVQfkEJQAABBCAY
    DgQAAAAAAiAwPwgsfQABcCAAAAAAAERgfxAFUGJBARdAACkbcQEGAFBLAQIUABQAAAAAAAAAISg2fEZhCwAAAAsAAAAFAAAA
    AAAAAAAAAAAAAAAAAABhLnR4dFBLAQIUABQAAAAIAAAAIShLFlFISQAAABEAAAAFAAAAAAAAAAAAAAAAAGEAAABiLnR4dFBL
    BQYAAAAAAgACAGYAAAAAAQAAAAA=
    """)
}

pub fn jar_with_comment() -> List<u8> {
  decode("""
    UEsDBBQAAAAIAAAAIShYQW5vSgAAABIAAAAFAAAAYS50eHQCKCM/NxUgW30AAXAgAAAAAABEYH8QBVB+QQlAAAEEIBgOBAAA
    AAACIDA/CCx9AAFwIAAAAAAARGB/EAVQYkEBQEZcAClbcAEGAFBLAQIUABQAAAAIAAAAIShYQW5vSgAAABIAAAAFAAAAAAAA
    AAAAAAAAAAAAAABhLnR4dFBLBQYAAAAAAQABADMAAABtAAAAEQBidWlsdCBpbiAvb3B0L2FwcA==
    """)
}

pub fn five_deep() -> List<u8> {
  decode("""
    UEsDBBQAAAAAAAwAISgiPRocAAMAAAADAAAFAAAAMi56aXBQSwMEFAAAAAAABAAhKG9ARGtJAgAASQIAAAUAAAAzLnppcFBL
    AwQUAAAAAAAEACEoWV0vYmwBAABsAQAABQBxADQuemlwenptAAAAAAAAAAAAAAAAAAAAAAAAAAAAAAAAAAAAAAAAAAAAAAAA
    AAAAAAAAAAAAAAAAAAAAAAAAAAAAAAAAAAAAAAAAAAAAAAAAAAAAAAAAAAAAAAAAAAAAAAAAAAAAAAAAAAAAAAAAAAAAAAAA
    AABQSwMEFAAAAAAAEAAhKGFKOicAAQAAAAEAAAUAAAA1LnppcFBLAwQUAAAACAABACEoWEFub0oAAAASAAAABQAAAGEudHh0
    AigjPzcVIFt9AAFwIAAAAAAARGB/EAVQfkEJQAABBCAYDgQAAAAAAiAwPwgsfQABcCAAAAAAAERgfxAFUGJBAUBGXAApW3AB
    BgBQSwECFAAUAAAACAABACEoWEFub0oAAAASAAAABQAAAAAAAAAAAAAAAAAAAAAAYS50eHRQSwUGAAAAAAEAAQAzAAAAbQAA
    AEoAICAgICAgICAgICAgICAgICAgICAgICAgICAgICAgICAgICAgICAgICAgICAgICAgICAgICAgICAgICAgICAgICAgICAg
    ICAgICBQSwECFAAUAAAAAAAQACEoYUo6JwABAAAAAQAABQAAAAAAAAAAAAAAAAAAAAAANS56aXBQSwUGAAAAAAEAAQAzAAAA
    IwEAAAAAUEsBAhQAFAAAAAAABAAhKFldL2JsAQAAbAEAAAUAAAAAAAAAAAAAAAAAAAAAADQuemlwUEsFBgAAAAABAAEAMwAA
    AAACAAAAAFBLAQIUABQAAAAAAAQAIShvQERrSQIAAEkCAAAFAAAAAAAAAAAAAAAAAAAAAAAzLnppcFBLBQYAAAAAAQABADMA
    AABsAgAASwAgICAgICAgICAgICAgICAgICAgICAgICAgICAgICAgICAgICAgICAgICAgICAgICAgICAgICAgICAgICAgICAg
    ICAgICAgICAgICBQSwECFAAUAAAAAAAMACEoIj0aHAADAAAAAwAABQAAAAAAAAAAAAAAAAAAAAAAMi56aXBQSwUGAAAAAAEA
    AQAzAAAAIwMAAAAA
    """)
}

pub fn zip_behind_program() -> List<u8> {
  decode("""
    f0VMRgIBAQAAAAAAAAAAAFBLAwQUAAAACAAAACEoSxZRSEkAAAARAAAADwB6AHNpdGUucHJvcGVydGllc3p6dgAAAAAAAAAA
    AAAAAAAAAAAAAAAAAAAAAAAAAAAAAAAAAAAAAAAAAAAAAAAAAAAAAAAAAAAAAAAAAAAAAAAAAAAAAAAAAAAAAAAAAAAAAAAA
    AAAAAAAAAAAAAAAAAAAAAAAAAAAAAAAAAAAAAAAAAAAAAAAAAAAAAigjPzcVIFt9AAFwIAAAAAAARGB/EAVQfkEJQAABBCAY
    DgQAAAAAAiAwPwgsfQABcCAAAAAAAERgfxAFUGJBARdAACkbcQEGAFBLAQIUABQAAAAIAAAAIShLFlFISQAAABEAAAAPAAAA
    AAAAAAAAAAAAABAAAABzaXRlLnByb3BlcnRpZXNQSwUGAAAAAAEAAQA9AAAAAAEAAAAA
    """)
}
