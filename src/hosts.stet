// The hosts that a user names.
import ./address { Address }

pub data Host { name: Text, port: u16? = none }

pub fn Host.parse(written: Str) -> Host? {
  (name, port) = try address.parse_host(written)
  Host { name, port }
}

// A host without a port stands for http and https at their usual ports.
pub fn Host.serves(self, target: Address) -> Bool {
  target.host == @name and target.port == (@port else target.scheme.default_port)
}

// The permitted hosts that a place is on, if it's written with this host.
pub fn named_by(written: Host, permitted: [Host]) -> List<Host> {
  // A name without a port is each permitted host that has it, at any port.
  claim every host in permitted {
    if host.name == written.name and (written.port is none or written.port == host.port) {
      result.has(host)
    }
  }

  claim every host in result { permitted.has(host) and host.name == written.name }

  permitted.filter(host => written.is_short_for(host))
}

// A usual port is as good as none, since both schemes tend to serve the same pages.
fn Host.is_short_for(self, other: Host) -> Bool {
  @name == other.name and (@has_usual_port() or @port == other.port)
}

fn Host.has_usual_port(self) -> Bool { (@port else 80) is 80 | 443 }
