// The permitted hosts, and the names that they'll have once they're live.
import ./address { Address, Link, Scheme }

pub data Host { name: Text, port: u16? = none }

// `name` is never asked. It stands for `host`.
pub data Alias { name: Host, host: Host }

// `docs` is permitted even if it matches the site, since it may have a port that the site lacks.
// `scheme` is the one that an alias's host is asked by.
pub type HostNames {
  pub readonly site: Host,
  pub readonly docs: Host?,
  pub readonly aliases: List<Alias> = [],
  pub readonly scheme: Scheme,
}
  // An alias stands for one permitted host, and none of its addresses is on any of them.
  claim every alias in @aliases {
    @permitted().has(alias.host)
      and (every host in @permitted() { not host.overlaps(alias.name) })
      and every other in @aliases {
        other.host == alias.host or not other.name.overlaps(alias.name)
      }
  }

pub table BadAlias | message: Str {
  is_permitted     | "it matches --site or --docs"
  stands_for_both  | "it would stand for both hosts"
}

pub fn Host.parse(written: Str) -> Host? {
  (name, port) = try address.parse_host(written)
  Host { name, port }
}

pub fn Host.text(self) -> Text {
  if @port is some(port) { "{@name}:{port}" } else { @name }
}

// A host without a port stands for http and https at their usual ports.
pub fn Host.serves(self, target: Address) -> Bool {
  target.host == @name and target.port == (@port else target.scheme.default_port)
}

// Whether one address could be on both.
pub fn Host.overlaps(self, other: Host) -> Bool {
  if @name != other.name { return false }
  if @port is none or other.port is none { return @has_usual_port() and other.has_usual_port() }
  @port == other.port
}

// A usual port is as good as none, since both schemes tend to serve the same pages.
fn Host.is_short_for(self, other: Host) -> Bool {
  @name == other.name and (@has_usual_port() or @port == other.port)
}

fn Host.has_usual_port(self) -> Bool { (@port else 80) is 80 | 443 }

pub fn HostNames.new(site: Host, docs: Host? = none, scheme: Scheme = :https) -> HostNames {
  HostNames { site, docs, scheme }
}

pub fn HostNames.permitted(self) -> List<Host> {
  if @docs is some(docs) { [@site, docs] } else { [@site] }
}

pub fn HostNames.permits(self, target: Address) -> Bool {
  @site.serves(target) or (@docs is some(docs) and docs.serves(target))
}

// The docs host, unless there's none or it matches the site.
pub fn HostNames.separate_docs(self) -> Host? {
  docs = try @docs
  if docs.overlaps(@site) { none } else { docs }
}

pub fn HostNames.add(edit self, take alias: Alias) {
  proved require @permitted().has(alias.host)

  if @permitted().any(host => host.overlaps(alias.name)) { fail BadAlias.is_permitted }
  if @aliases.any(other => other.host != alias.host and other.name.overlaps(alias.name)) {
    fail BadAlias.stands_for_both
  }

  @aliases.push(alias)
}

// Returns the link that this one stands for, which is itself unless it names an alias.
pub fn HostNames.meant_by(self, take link: Link) -> Link {
  spec named = (old link).address

  // Each alias leads to its own host, by the chosen scheme, and nothing else changes.
  claim every alias in @aliases {
    if alias.name.serves(named) {
      alias.host.serves(result.address) and result.address.scheme == @scheme
    }
  }

  claim result.address.path == named.path,
    result.address.query == named.query,
    result.fragment == (old link).fragment
  claim @is_alias(named) or result == old link
  claim not @is_alias(result.address)

  alias = @aliases.first_where(known => known.name.serves(link.address)) else return link
  Link { ..link, address: link.address.on_host(@scheme, alias.host.name, alias.host.port) }
}

pub spec fn HostNames.is_alias(self, target: Address) -> Bool {
  any alias in @aliases { alias.name.serves(target) }
}

// The permitted hosts that a place is on, if it's written with this host.
pub fn HostNames.named_by(self, written: Host) -> List<Host> {
  // An alias means just the host that it stands for.
  claim every alias in @aliases {
    if alias.name == written {
      every host: Host { result.has(host) == (host == alias.host) }
    }
  }

  // Any other name without a port is each permitted host that has it, at any port.
  claim if every alias in @aliases { not alias.name.overlaps(written) } {
    every host in @permitted() {
      if host.name == written.name and (written.port is none or written.port == host.port) {
        result.has(host)
      }
    }
  }

  // An exclusion of a name holds wherever a link by that name leads.
  claim every alias in @aliases {
    if alias.name.overlaps(written) { result.has(alias.host) }
  }

  claim every host in result { @permitted().has(host) and @has_name(host, written.name) }

  if @aliases.any(alias => alias.name.overlaps(written)) {
    @hosts_known_as(name => name.overlaps(written))
  } else {
    @hosts_known_as(name => written.is_short_for(name))
  }
}

fn HostNames.hosts_known_as(self, fits: fn(Host) -> Bool) -> List<Host> {
  @permitted()
    .filter(host => fits(host) or @aliases.any(alias => alias.host == host and fits(alias.name)))
}

spec fn HostNames.has_name(self, host: Host, name: Str) -> Bool {
  host.name == name or any alias in @aliases { alias.host == host and alias.name.name == name }
}
